// A design form that's open while someone else saves another way of hanging or center gap.
import test_tabs { BrowserTab, css, role }
import server/scenarios { wait }
import /share/gate { BarWidth, CenterGap, Design, hung }
import /share/hanging { Level, Way }
import ../main { play }
import ../shop { Shop, look, thin_bars, three_rises }
import ./page { choose }

with scenarios

const pair = hung(thin_bars, :pair_inward)
const right_leaf = hung(thin_bars, :right_inward)

fn shows_center_gap(tab: BrowserTab) -> Bool { tab.count(role(:field, "Center gap")) > 0 }

test "a smith who chooses one leaf while an owner saves a pair is asked which to keep"
    with test_tabs {
  play(() => {
    Shop { owner, smith, id, .. } = shop.with_gate(three_rises, thin_bars)
    tab = smith.open_tab("/orders/{id}/design")
    choose(tab, :right_inward)
    shop.design(owner, id, pair)
    wait(15s)
    expect tab.is_visible("It clears the ground by 30 mm.") and tab.count(css(".bar")) > 0

    tab.click("Save")
    keeps_his = each(true, false)
    tab.click(if keeps_his { "Keep mine" } else { "Use theirs" })
    if not keeps_his {
      expect tab.value("Center gap") == "10" and tab.is_visible("It clears the ground by 40 mm.")
    }

    tab.click("Save")
    saved = look(smith, id)
    expect tab.address() == "/orders/{id}"
    expect (saved.design, saved.revision)
      == if keeps_his { (some(right_leaf), 4) } else { (some(pair), 3) }
  })
}

test "a smith who turns a pair into one leaf isn't asked about a new center gap" with test_tabs {
  play(() => {
    Shop { owner, smith, id, .. } = shop.with_gate(three_rises, pair)
    tab = smith.open_tab("/orders/{id}/design")
    choose(tab, :right_inward)
    shop.design(owner, id, Design { ..pair, center_gap: 30 })
    wait(15s)
    tab.click("Save")
    expect not tab.is_visible("Use theirs")
    expect tab.is_visible("It clears the ground by 30 mm.") and not shows_center_gap(tab)

    tab.click("Save")
    expect tab.address() == "/orders/{id}" and look(smith, id).design == right_leaf
  })
}

test "one leaf that was being typed comes back after a stopped save and a reload" with test_tabs {
  play(() => {
    Shop { owner, smith, id, .. } = shop.with_request()
    shop.measure(owner, id, three_rises)
    tab = smith.open_tab("/orders/{id}/design")
    tab.type("Gate height", "1900")
    choose(tab, :right_inward)
    shop.design(owner, id, thin_bars)
    wait(5s)
    tab.click("Save")
    tab.reload()
    expect tab.value("Gate height") == "1900" and tab.is_checked(css("input[value=right_inward]"))
  })
}

table Hanging | way: Way      | center_gap: CenterGap? {
  left        | :left_inward  | none
  right       | :right_inward | none
  pair        | :pair_inward  | 10
  wide_pair   | :pair_inward  | 30
  pair_out    | :pair_outward | 20
}

fn Hanging.design(self) -> Design { Design { ..thin_bars, way: @way, center_gap: @center_gap } }

table Typed | text: Str {
  fitting   | "25"
  too_wide  | "101"
  blank     | ""
}

table Answer | button: Str {
  keep_mine  | "Keep mine"
  use_theirs | "Use theirs"
}

// A save is followed by these answers about the way and about the center gap, if he's asked.
type Step = choose(Hanging) | type_gap(Typed) | other_saves(Hanging) | save(Answer, Answer)
type Steps = List<Step> where it.size <= 6

// What the form shows, or none if the center gap's field has nothing that fits.
fn shown_on(tab: BrowserTab) -> Design? {
  way = Way.all.first_where(it => tab.is_checked(css("input[value={it.name}]")))
    else panic("a way is chosen")
  expect shows_center_gap(tab) == way.is_pair()
  center_gap = if way.is_pair() {
    some(try CenterGap.of(try tab.value("Center gap").to_int()))
  } else {
    none
  }

  bar_width = BarWidth.of(tab.value("Bar width").to_int() else 0) else panic("it isn't typed in")
  clearance = Level.of(tab.value("Ground clearance").to_int() else -1) else panic("nor is this")
  Design { ..thin_bars, way, center_gap, bar_width, clearance }
}

fn answer_if_asked(tab: BrowserTab, buttons: Str, answer: Answer) {
  button = css(buttons, text: answer.button)
  if tab.count(button) > 0 { tab.click(button) }
}

// Returns whether it was saved, in which case it has to be what the form showed.
fn press_save(tab: BrowserTab, scene: Shop, about_way: Answer, about_gap: Answer) -> Bool {
  shown = shown_on(tab)
  tab.click("Save")
  if tab.address() == "/orders/{scene.id}" {
    expect shown is not none and look(scene.smith, scene.id).design == shown
    return true
  }

  gap_buttons = "button:not(.ways *)"
  expect shows_center_gap(tab) or tab.count(css(gap_buttons, text: "Keep mine")) == 0
  answer_if_asked(tab, ".ways button", about_way)
  answer_if_asked(tab, gap_buttons, about_gap)
  false
}

fn play_design(first: Hanging?, steps: [Step], last_answers: (Answer, Answer)) {
  scene = shop.with_request()
  Shop { owner, smith, id, .. } = scene
  shop.measure(owner, id, three_rises)
  if first is some(hanging) { shop.design(owner, id, hanging.design()) }
  tab = smith.open_tab("/orders/{id}/design")
  var mistyped: Str? = none
  for step in steps {
    match step {
      :choose(hanging) => choose(tab, hanging.way)
      :type_gap(typed) => if shows_center_gap(tab) {
        tab.type("Center gap", typed.text)
        mistyped = if typed is :fitting { none } else { typed.text }
      }
      :other_saves(hanging) => {
        shop.design(owner, id, hanging.design())
        wait(5s)
      }
      :save(about_way, about_gap) => if press_save(tab, scene, about_way, about_gap) { return }
    }

    // Only what he typed himself, in a field that he can see, takes the gate and its check away.
    if shown_on(tab) is none {
      expect mistyped == tab.value("Center gap")
    } else {
      expect tab.count(css(".bar")) > 0 and tab.count(css(".verdict")) > 0
    }
  }

  // He may be stopped once, to be told of the other's change.
  for _ in 0..2 {
    if shown_on(tab) is none {
      expect mistyped == tab.value("Center gap")
      tab.type("Center gap", "25")
    }

    if press_save(tab, scene, last_answers.0, last_answers.1) { return }
  }

  panic("the form is stuck")
}

test "whichever ways two people choose, and whatever he answers, he saves what his form shows"
    with test_tabs {
  set_time_limit(5m)
  play(() => {
    mine: List<Step> =
      each([:choose(:right)], [:choose(:pair_out)], [:choose(:pair), :type_gap(:fitting)])
    theirs = Step.other_saves(each(Hanging.left, Hanging.right, Hanging.wide_pair))
    first: Hanging? = each(none, :left, :pair)
    play_design(first, mine + [theirs], (each(Answer.all), each(Answer.all)))
  })
}

test "a design form is never stuck on a field that it doesn't show" (
  first: Hanging?,
  steps: Steps,
  last_answers: (Answer, Answer),
) with test_tabs {
  set_time_limit(5m)
  play(() => play_design(first, steps, last_answers))
}
