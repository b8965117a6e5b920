// Compares both sheets of measurements with a plain model, through generated steps. It has two
// rolls and few numbers, so that what's typed and what's saved often meet.
import test_tabs { BrowserTab, css }
import server/scenarios { wait }
import ../share/rolls { Length }
import ./desk { Desk, open_desk }
import ./dye_house { check_in, desk_with_r1, measure }
import ./main { play }

with scenarios, test_tabs

table Which | label: Str | delivered: Length {
  a         | "A"        | 40
  b         | "B"        | 42.5
}

table Cut | meters: Length {
  short   | 38
  long    | 39.5
}

type Small = Int where 1 <= it <= 2
type Loss = nothing | reply | request

type Step =
  | types(Which, shade: Small, length: Cut?)
  | colleague_saves(Which, shade: Small, length: Cut)
  | saves(Loss)
  | reloads

type Steps = List<Step> where it.size <= 8

// `length` is what the sheet showed when this was typed. `is_own_length` says that it was typed
// too.
data Typed { shade: Small, length: Length, is_own_length: Bool, is_overtaken: Bool }
data ModelRoll { which: Which, length: Length, typed: Typed? = none }
data Model { is_redyed: Bool, rolls: List<ModelRoll>, history: List<Text> = [] }

fn ModelRoll.shown_length(self) -> Length {
  if @typed is some(typed) and typed.is_own_length { typed.length } else { @length }
}

fn Model.record(edit self, taken: [(Which, Small, Length)]) {
  var line = List<Text>()
  for (which, shade, length) in taken {
    line.push(if @is_redyed { "{which.label} {shade} {length}" } else { "{which.label} {shade}" })
    edit roll = @rolls[Int(which)]
    if @is_redyed { roll.length = length }
    typed = copy roll.typed else continue
    is_saved = typed.shade == shade and (not @is_redyed or typed.length == length)
    roll.typed = if is_saved { none } else { Typed { ..typed, is_overtaken: true } }
  }

  @history.push(line.join(", "))
}

// Returns the labels that a save would stop for. They don't stop the next.
fn Model.warn(edit self) -> List<Str> {
  var overtaken = List<Str>()
  for edit roll in @rolls {
    typed = copy roll.typed else continue
    if not typed.is_overtaken { continue }
    overtaken.push(roll.which.label)
    roll.typed = Typed { ..typed, length: roll.shown_length(), is_overtaken: false }
  }

  overtaken
}

fn take_step(edit model: Model, desk: Desk, tab: BrowserTab, step: Step) {
  match step {
    :types(which, shade, size) => {
      edit roll = model.rolls[Int(which)]
      own_length = if model.is_redyed { size?.meters } else { none }
      tab.type("Shade of {which.label}", "{shade}")
      if own_length is some(length) { tab.type("Length of {which.label}", "{length}") }

      // Typing over one of a redyed roll's two numbers doesn't bring the other up to date.
      roll.typed = Typed {
        shade,
        length: own_length else roll.shown_length(),
        is_own_length: own_length is not none or roll.typed?.is_own_length == true,
        is_overtaken: model.is_redyed and roll.typed?.is_overtaken == true,
      }
    }
    :colleague_saves(which, shade, size) => {
      if model.is_redyed {
        measure(desk, [(which.label, shade, size.meters)])
      } else {
        desk.remeasure(which.label, shade)
      }

      model.record([(which, shade, size.meters)])
    }
    :saves(loss) => save(edit model, tab, loss)
    :reloads => {
      tab.reload()
      expect tab.screen().contains("hasn't been saved")
        == model.rolls.any(it => it.typed is not none)
    }
  }
}

fn save(edit model: Model, tab: BrowserTab, loss: Loss) {
  (path, overtaken) = (tab.address(), model.warn())
  taken = model.rolls.filter_map(roll => (roll.which, (try roll.typed).shade, roll.shown_length()))
  if taken.is_empty() or not overtaken.is_empty() {
    tab.click("Save measurements")
    warning = if taken.is_empty() {
      "at least one roll"
    } else {
      " {overtaken.join(" and ")} since"
    }

    expect tab.has_text(css("form"), warning)
    return
  }

  if loss is :reply { tab.set_network(:lost_reply(1)) }
  if loss is :request { tab.set_network(:lost_request(1)) }
  tab.click("Save measurements")
  if loss is :nothing { tab.visit(path) } else { tab.reload() }
  if loss is not :request { model.record(taken) }
  expect tab.screen().contains("hasn't been saved") == (loss is :request)
}

fn compare(is_redyed: Bool, steps: [Step]) {
  play(() => {
    desk = if is_redyed { desk_with_r1() } else { open_desk() }
    if is_redyed { check_in(desk, ["A", "B"]) }
    (number, sheet) = if is_redyed { ("R-1", "redyed") } else { ("N-1", "measure") }
    (tab, start) = (desk.tom.open_tab("/orders/{number}/{sheet}"), desk.saves(number).size)
    var model = Model {
      is_redyed,
      rolls: Which.all.map(which => ModelRoll { which, length: which.delivered }),
    }

    for step in steps {
      take_step(edit model, desk, tab, step)
      wait(15s)
      expect not tab.screen().contains("You had typed")
      for roll in model.rolls {
        label = roll.which.label
        expect tab.value("Shade of {label}") == (roll.typed.map(it => "{it.shade}") else "")
        if is_redyed {
          expect tab.value("Length of {label}") == "{roll.shown_length()}"
        }
      }

      expect desk.saves(number)[start..] == model.history
    }
  })
}

test "each sheet holds just the numbers that haven't been saved since they were typed" (
  is_redyed: Bool,
  steps: Steps,
) {
  set_time_limit(2m)
  compare(is_redyed, steps)
}

test "the same, on steps that are seldom generated" {
  steps: List<Step> = each(
    // It was saved, and then replaced.
    [
      :types(:a, 1, :short), :types(:b, 1, none), :colleague_saves(:a, 1, :short),
      :colleague_saves(:a, 2, :long), :reloads, :saves(:nothing),
    ],
    // The saved number is typed afresh, over one that was overtaken.
    [
      :types(:a, 1, :short), :colleague_saves(:a, 2, :long), :types(:a, 2, :long), :reloads,
      :saves(:nothing), :saves(:reply),
    ],
    // The length on the sheet moves under a typed shade.
    [
      :types(:a, 1, none), :colleague_saves(:a, 2, :long), :saves(:nothing), :saves(:reply),
      :reloads,
    ],
    [:types(:a, 1, none), :colleague_saves(:a, 1, :long), :reloads],
    [:types(:a, 1, none), :saves(:request), :saves(:reply), :types(:a, 1, none), :saves(:nothing)],
  )
  compare(each(false, true), steps)
}
