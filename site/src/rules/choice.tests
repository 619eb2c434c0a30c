import ./grid { Grid, Side }
import ./helpers { giving, snowman }
import ./layouts { solve_by_layouts }
import ./random_pictures { speckled, with_some_givens }
import ./samples

// The limits come from README.md's grades, and not from the table of aims.
fn is_within(design: Design, aim: Aim) -> Bool {
  working = solve_by_layouts(design)
  working.undecided() == 0 and match aim {
    :any_grade => true
    :tricky => working.rounds.size <= 7
    :moderate => working.rounds.size <= 4
    :gentle => working.rounds.size <= 2
  }
}

// Returns how many were added, once the model has found them enough, with none to spare.
fn count_added(design: Design, aim: Aim) -> Int {
  chosen = choose(design, aim)
  expect chosen.picture == design.picture and is_within(chosen, aim)
  expect design.mask().cells_with(true).all(cell => chosen.is_given(cell))
  added = chosen.mask().cells_with(true).filter(cell => not design.is_given(cell))
  for cell in added { expect not is_within(chosen.with_given(cell, false), aim) }
  added.size
}

fn sample(name: Str) -> Design {
  Design(samples.all.first_where(it => it.0 == name)?.1 else panic("there's no such sample"))
}

expect count_added(sample("Time for tea"), :any_grade) == 2
expect count_added(sample("Night owl"), :gentle) == 0

test "her own givens stay, even one that's no help" {
  expect count_added(giving(samples.teacup, [(4, 0), (0, 14)]), :any_grade) == 1
}

test "givens ease a puzzle that's ready already" {
  expect Puzzle(sample("Rainy day")).solution.rounds.size == 8
  expect count_added(sample("Rainy day"), :any_grade) == 0
  expect count_added(sample("Rainy day"), each(Aim.tricky, Aim.moderate, Aim.gentle)) > 0
}

test "the snowman needs only a few givens" {
  expect Puzzle(Design(snowman)).undecided() == 222 and snowman.count(true) == 62
  expect count_added(Design(snowman), :any_grade) <= 6
  expect count_added(Design(snowman), :moderate) <= 10
}

test "the longest diagonal can be made gentle" {
  diagonal = Design(Grid.filled_by(25, 25, (x, y) => x == y))
  expect Puzzle(diagonal).undecided() == 625 and count_added(diagonal, :gentle) == 24
}

test "the largest noise can meet each aim, with fewer than 80 givens" {
  set_time_limit(2m)
  expect count_added(Design(speckled(25, 25, 1, percent: 30)), Aim.all[each(0..4)]) < 80
}

type SmallSide = Int where 2 <= it <= 12

test "any picture meets any aim, whatever was given before" (
  width: SmallSide,
  height: SmallSide,
  seed: u32,
  aim: Aim,
) {
  var picture = speckled(width, height, seed, percent: 25)
  picture.set(Cell { x: 1, y: 1 }, true)
  design = with_some_givens(picture, seed, percent: 2)
  expect (count_added(design, aim) == 0) == is_within(design, aim)
}
