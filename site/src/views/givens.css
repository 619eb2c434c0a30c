.givens { gap: 0.4rem; padding-block: 0.65rem 0.4rem; outline: none }
.row { --gap: 0.4rem; flex-wrap: nowrap }
select { flex: 1; min-width: 0 }
button { flex: none }

/* It has room for Cancel, so that the card below stays put. */
.report { min-height: 1.75rem }
