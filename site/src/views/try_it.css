.attempt-progress, .spacer { grid-area: 1 / 1; align-content: start }
.spacer { visibility: hidden }
