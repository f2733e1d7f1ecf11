import test_tabs { BrowserTab, css }
import server/scenarios { kill, start }
import /share/gate { Design }
import ../closing
import ../main { play }
import ../order { Details }
import ../shop { Shop, hidalgo, stamp, thin_bars }
import ./page { pieces_on }

with scenarios

const warning = "This gate was marked as installed. Check before cutting it again."
const signed_pieces = "2|1,800 mm|2|2,940 mm|24|1,760 mm"

fn open_list(at: Shop) -> BrowserTab { at.smith.open_tab("/orders/{at.id}/cutting-list") }
fn stage_on(tab: BrowserTab) -> Text { tab.texts(css("hgroup .badge")).join("|") }

fn install(at: Shop) {
  at.installer.send(Server.closing.mark_installed(stamp(at.smith, at.id)))
}

fn reopen(at: Shop) { at.smith.send(Server.closing.reopen(stamp(at.smith, at.id))) }

test "a gate that's reopened after installation isn't ready to cut, and its list warns"
    with test_tabs {
  play(() => {
    scene = shop.with_thin_bars_signed()
    expect pieces_on(open_list(scene)) == signed_pieces and not open_list(scene).is_visible(warning)
    install(scene)
    reopen(scene)
    if each(false, true) {
      kill()
      start([])
    }

    book = scene.smith.open_tab("/")
    expect book.texts(css(".piles strong")) == ["1", "0", "0", "0", "0", "0"]
    expect book.texts(css("tbody .badge")) == ["Reopened after installation"]

    tab = scene.smith.open_tab("/orders/{scene.id}")
    tab.click("Cutting list")
    expect stage_on(tab) == "Reopened after installation" and pieces_on(tab) == signed_pieces
    expect tab.texts(css(".ink")) == ["carla", "sergio"] and tab.is_visible(warning)

    install(scene)
    expect stage_on(open_list(scene)) == "Installed"
  })
}

test "an installed gate's list warns, in print too" with test_tabs {
  play(() => {
    scene = shop.with_thin_bars_signed()
    install(scene)
    tab = open_list(scene)
    expect tab.texts(css(".alert")) == [warning]
    expect tab.count(css(".screen-only .alert, .alert.screen-only")) == 0
  })
}

test "only a new revision of a reopened gate is ready to cut, with no warning" with test_tabs {
  play(() => {
    scene = shop.with_thin_bars_signed()
    Shop { smith, id, .. } = scene
    install(scene)
    reopen(scene)
    shop.correct(smith, id, Details { ..hidalgo, phone: "555 0100" })
    shop.design(smith, id, thin_bars)
    expect stage_on(open_list(scene)) == "Reopened after installation"
    expect smith.open_tab("/orders/{id}/design").screen().contains("cancels both signatures")

    shop.design(smith, id, Design { ..thin_bars, height: 1_900 })
    unsigned = smith.open_tab("/orders/{id}")
    expect stage_on(unsigned) == "To sign" and unsigned.is_visible("Revision 3")
    expect pieces_on(open_list(scene)) == ""

    shop.both_sign(scene)
    tab = open_list(scene)
    expect stage_on(tab) == "Ready to cut" and not tab.is_visible(warning)
    expect pieces_on(tab) == "2|1,900 mm|2|2,940 mm|24|1,860 mm"
  })
}

test "a gate that's reopened without ever being installed gets no warning" with test_tabs {
  play(() => {
    scene = shop.with_thin_bars_signed()
    scene.smith.send(Server.closing.cancel(stamp(scene.smith, scene.id)))
    reopen(scene)
    expect stage_on(open_list(scene)) == "To sign"
    shop.both_sign(scene)
    tab = open_list(scene)
    expect stage_on(tab) == "Ready to cut" and pieces_on(tab) == signed_pieces
    expect not tab.is_visible(warning)
  })
}

test "a new revision gets no warning, even with the installed gate's numbers" with test_tabs {
  play(() => {
    scene = shop.with_thin_bars_signed()
    Shop { smith, id, .. } = scene
    install(scene)
    reopen(scene)
    if each(true, false) {
      smith.send(Server.closing.cancel(stamp(smith, id)))
      reopen(scene)
    } else {
      shop.design(smith, id, Design { ..thin_bars, way: :right_inward })
      shop.design(smith, id, thin_bars)
    }

    shop.both_sign(scene)
    tab = open_list(scene)
    expect stage_on(tab) == "Ready to cut" and pieces_on(tab) == signed_pieces
    expect not tab.is_visible(warning)
  })
}
