// The +/- column and the "Peaks:" message follow a site, whatever it's called.
import ./helpers { site_of, three_clinics }
import ./plan { Plan }
import ./screen { Screen, clear, down, escape, open }

fn Screen.notice(self) -> Str { @text.lines()[22].trim() }

test "an edit that renames a store shows what happened to its peak, and so does undoing it" {
  var shown = open(three_clinics())
  shown.press("eX\t\t\t\t{clear}2400\r")
  expect shown.notice() == "Changed. Peaks: StoreX 36→48"
  for _ in 0..2 {
    expect shown.shows("StoreX 600 4 1 2400 48 +12 13")
    shown.press("f")
  }

  shown.press("p")
  expect shown.shows("StoreX: reserve 1200 → 2400")
  shown.press(escape)
  shown.press("u")
  expect shown.notice() == "Undone. Peaks: Store 48→36"
  for _ in 0..2 {
    expect shown.shows("Store 600 4 1 1200 36 -12 13")
    shown.press("f")
  }
}

test "a new name alone can change a peak, since it changes who is served first" {
  var shown = open(Plan.of(100, [
    site_of("Store", none, (0, 4, 1, 0, 99)),
    site_of("Busogo", "Store", (100, 12, 2, 0, 99)),
    site_of("Kinigi", "Store", (100, 4, 2, 0, 99)),
  ]))
  expect shown.shows("Busogo 100 12 2 0 8 99")
  shown.press("{down}e{clear}Poste Busogo\r")
  expect shown.shows("Poste Busogo 100 12 2 0 4 -4 99") and shown.shows("Kinigi 100 4 2 0 4 99")
}
