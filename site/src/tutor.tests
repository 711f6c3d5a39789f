// Checks a lesson as a player would. It takes the cells that the words name, and works out every
// count and mark again from the pond and the plain model, without a look at the solver's needs.
import ./grid { Cell, Duck }
import ./lesson { Lesson }
import ./model
import ./pond { Pond }
import ./sketches { cell_at, names }

// What the player can see, and the flock that's hiding.
pub data Tutor { pond: Pond, ducks: List<Duck>, arrows: List<Duck>, flock: List<Duck> }

// A clue is a pad, named by its cell, or else the number of ducks.
const the_flock = "the flock"

// The clues and cells that a sentence names, in order.
fn named_in(sentence: Str) -> List<Text> {
  sentence.replace(".", "").words().list().filter_map(word => {
    if word == "flock" { return some(Text(the_flock)) }
    if word.size == 2 and word[0] is 'A'..='I' and word[1].is_digit() {
      some(Text(word))
    } else {
      none
    }
  })
}

fn cells_of(clues: [Text]) -> List<Cell> {
  clues.filter(clue => clue != the_flock).map(clue => cell_at(clue))
}

fn Tutor.missing(self, clue: Str) -> Int {
  if clue == the_flock { return @pond.duck_count - @ducks.size }
  pad = @pond.pads.first_where(pad => pad.cell == cell_at(clue)) else panic("that's no pad")
  pad.number - @ducks.count(duck => @supplies(duck, clue))
}

fn Tutor.supplies(self, duck: Duck, clue: Str) -> Bool {
  clue == the_flock or model.reaches(@pond, duck, cell_at(clue))
}

// The arrows that show, and point a wake at the clue.
fn Tutor.toward(self, clue: Str) -> List<Duck> {
  @arrows.filter(arrow => @ducks.all(duck => duck.cell != arrow.cell) and @supplies(arrow, clue))
}

// Those of them that would give no pad too many arms.
fn Tutor.fitting(self, clue: Str) -> List<Duck> {
  numbers = @pond.pads.map(pad => Int(pad.number))
  @toward(clue).filter(arrow => model.fits(model.counts(@pond, @ducks + [arrow]), numbers))
}

fn Tutor.wants(self, clue: Str) -> Text {
  if clue == the_flock { return "The flock is {@missing(clue)} short" }
  "{clue} still needs {@missing(clue).with_noun("arm", "arms")}"
}

// Expects the lesson to be true, and returns what kind it was.
pub fn Tutor.check(self, lesson: Lesson) -> Text {
  if lesson.mistake is some(cell) { return @check_mistake(lesson, cell) }
  expect not (lesson.rejects + lesson.blocked).any(arrow => @flock.has(arrow))
  if lesson.remedy == "Place it" { return @check_tracing(lesson) }
  expect lesson.remedy == "Rub out" and not lesson.rejects.is_empty()
  if lesson.reason.starts_with("Suppose") {
    @check_supposing(lesson)
  } else {
    @check_pairing(lesson)
  }
}

fn Tutor.check_mistake(self, lesson: Lesson, cell: Cell) -> Text {
  if lesson.remedy == "Lift it" {
    duck = @ducks.first_where(duck => duck.cell == cell) else panic("there's no duck to lift")
    expect not @flock.has(duck)
    expect lesson.reason.ends_with("with a duck at {cell.name()} facing {duck.heading.name}.")
    return "a wrong duck"
  }

  expect @flock.any(duck => duck.cell == cell and not @arrows.has(duck) and not @ducks.has(duck))
  expect lesson.nudge.starts_with("Somewhere in row {cell.name()[1..]},")
  expect lesson.reason.ends_with("rubbed out at {cell.name()}.") and lesson.remedy == "Put back"
  "a lost arrow"
}

fn Tutor.check_tracing(self, lesson: Lesson) -> Text {
  [duck] = lesson.wakes else panic("there should be one wake")
  [one, other] = named_in(lesson.nudge) else panic("there should be a pad on each arm")
  expect @flock.has(duck) and lesson.pads == cells_of([one, other])
  expect [one, other].all(pad => @supplies(duck, pad) and @missing(pad) > 0)
  expect is_falling(duck.cell, cell_at(one)) != is_falling(duck.cell, cell_at(other))

  clue = named_in(lesson.reason)[0]
  expect @fitting(clue).size == @missing(clue) and @fitting(clue).has(duck)
  expect [one, other, the_flock].has(clue)
  gold = if @missing(clue) == 1 { "arrow can supply it" } else { "arrows can supply them" }
  @check_reason(
    lesson,
    clue,
    "{@wants(clue)}, and only the gold {gold}. So a duck at {duck.cell.name()} faces {duck.heading.name}.",
  )
  "tracing"
}

// Of a duck's two arms, one lies like a backslash and the other like a slash.
fn is_falling(from: Cell, to: Cell) -> Bool { to.column - from.column == to.row - from.row }

fn Tutor.check_pairing(self, lesson: Lesson) -> Text {
  named = named_in(lesson.nudge) + [Text(the_flock)]
  (first, second) = (named[0], named[1])
  expect lesson.pads == cells_of([first, second]) and lesson.wakes == lesson.sources
  expect @missing(first) == @missing(second)
  expect @fitting(first).all(arrow => @supplies(arrow, second))
  expect names(lesson.rejects)
    == names(@fitting(second).filter(arrow => not @supplies(arrow, first)))
  reason = if second == the_flock {
    "{@wants(first)}, with {@missing(second).with_noun("duck", "ducks")} left to place. So no duck is free to miss it, as the coral arrows do."
  } else {
    "Whichever gold arrows supply {first} will fill {second} too. That leaves no room at {second} for the coral ones."
  }

  @check_reason(lesson, first, reason)
  if second == the_flock { "pairing with the flock" } else { "pairing with a pad" }
}

fn Tutor.check_supposing(self, lesson: Lesson) -> Text {
  [arrow] = lesson.rejects else panic("there should be one coral arrow")
  [tried, starved] = named_in(lesson.nudge) else panic("there should be two clues")
  expect lesson.nudge.starts_with(
    "There are just {@fitting(tried).size} arrows that could still supply {tried}."
  )
  expect @fitting(tried).has(arrow) and lesson.wakes == [arrow]
  expect lesson.pads == cells_of([tried, starved])

  supposed = Tutor { ..self, ducks: @ducks + [arrow] }
  expect supposed.fitting(starved).size < supposed.missing(starved)
  causes = @check_causes(lesson.reason, arrow, starved)
  @check_reason(
    lesson,
    starved,
    "Suppose a duck at {arrow.cell.name()} faced {arrow.heading.name}.{causes} Then too few gold arrows would still fit to supply {starved}.",
  )
  "supposing"
}

// Rules out gold arrows by nothing but the causes that a reason names, and expects that to leave
// the clue short. Returns the sentences that it took those causes from.
fn Tutor.check_causes(self, reason: Str, arrow: Duck, starved: Str) -> Text {
  filling = reason.cut_text("It would fill ").1 else ""
  pads = named_in(filling.cut('.').0)
  taking = " No second duck can sit at {arrow.cell.name()}."
  is_cell_blamed = reason.contains(taking)

  supposed = Tutor { ..self, ducks: @ducks + [arrow] }
  gold = @fitting(starved).filter(other => other != arrow)
  elsewhere = gold.filter(other => other.cell != arrow.cell)
  left = (if is_cell_blamed { elsewhere } else { gold }).filter(
    other => not pads.any(pad => @supplies(other, pad))
  )
  expect left.size < supposed.missing(starved)

  // It names each cause that plays a part, and no other.
  expect is_cell_blamed == (elsewhere != gold)
  expect pads == @pond.pads.map(pad => pad.cell.name()).filter(pad => {
    supposed.missing(pad) == 0 and elsewhere.any(other => @supplies(other, pad))
  })

  var causes = ""
  if not pads.is_empty() { causes += " It would fill {pads.join(" and ")}." }
  if is_cell_blamed { causes += taking }
  causes
}

// Each arrow toward the clue is either gold or crossed, and the reason explains any crosses.
fn Tutor.check_reason(self, lesson: Lesson, clue: Str, reason: Str) {
  gold = @fitting(clue)
  crossed = @toward(clue).filter(arrow => not gold.has(arrow))
  expect names(lesson.sources) == names(gold) and names(lesson.blocked) == names(crossed)
  aside = if crossed.is_empty() { "" } else { " Crossed arrows would hit a full pad." }
  expect lesson.reason == "{reason}{aside}"
}
