// Batch codes and nurseries' names, typed or pasted in ways that a reader can't tell apart.
import calls { Edit }
import test_tabs { css }
import unicode
import server/scenarios { TestClient }
import ./batches { BatchDetails }
import ./helpers { add_batch, add_nursery, send_seeds, signed_in, skip_to }
import ./main { play, play_on }
import ./nurseries { NurseryDetails }
import ./account

table Gap   | text: Str {
  space     | " "
  two       | "  "
  no_break  | "\u{a0}"
  thin      | "\u{2009}"
  wide      | "\u{3000}"
  broken_up | " \u{200b} "
}

table Unseen  | text: Str {
  nothing     | ""
  zero_width  | "\u{200b}"
  direction   | "\u{200e}"
  soft_hyphen | "\u{ad}"
  byte_order  | "\u{feff}"
}

data Spelling { gap: Gap, unseen: [Unseen; 3], is_shouted: Bool, is_padded: Bool }

fn Spelling.of_two_words(self) -> Text {
  (first, inner, last) = (@unseen[0].text, @unseen[1].text, @unseen[2].text)
  padding = if @is_padded { @gap.text } else { "" }
  name: Text = "{first}{padding}Bu{inner}kit{@gap.text}Lima{padding}{last}"
  if @is_shouted { name.upper_ascii() } else { name }
}

type Record = batch | nursery

fn Record.add(self, staff: TestClient, name: Str) -> Text {
  if self is :batch { add_batch(staff, name) } else { add_nursery(staff, name) }
}

fn Record.rename(self, staff: TestClient, id: Str, name: Str) {
  if self is :batch {
    was = staff.send(Server.batches.one(id)).details
    _ = staff.send(Server.batches.update(id, Edit.of(was, BatchDetails { ..was, code: name })))
  } else {
    was = staff.send(Server.nurseries.one(id)).details
    _ = staff.send(Server.nurseries.update(id, Edit.of(was, NurseryDetails { ..was, name })))
  }
}

test "two records never read the same, and those that read differently are both allowed" (
  record: Record,
  first: Spelling,
  second: Spelling,
) with scenarios {
  play(() => {
    manager = signed_in("manager")
    id = record.add(manager, first.of_two_words())
    expect record.add(manager, second.of_two_words()) fails e and e.message.starts_with("Another")

    other = record.add(manager, "BukitLima")
    _ = record.add(manager, "Bukit Limá")
    expect record.rename(manager, other, second.of_two_words()) fails e
      and e.message.starts_with("Another")
    record.rename(manager, id, second.of_two_words())
  })
}

// Whoever is told to add a nursery that's there may add it under a second name.
test "a nursery that exists is offered or said to have the batch, however its name is typed" (
  saved: Spelling,
  typed: Spelling,
  is_served: [Bool; 2],
) with scenarios, test_tabs {
  set_time_limit(5m)
  play(() => {
    manager = signed_in("manager")
    batch = add_batch(manager, "SG-1")
    for i, name in [saved.of_two_words(), "Old Bukit Lima"] {
      nursery = add_nursery(manager, name)
      if is_served[i] { _ = send_seeds(manager, batch, nursery, 1_000) }
    }

    tab = manager.open_tab("/batches/{batch}")
    tab.click("Record a delivery")
    tab.type("Sent to", typed.of_two_words())
    expect not tab.screen().contains("No such nursery")
    expect tab.count(css("[role=option]")) == is_served.count(it => not it)
    expect tab.is_visible("All the nurseries that match already have a delivery of this batch.")
      == is_served.all(it => it)
  })
}

// ## Characters that show nothing

const refused_character =
  "Use only letters, digits, punctuation and common symbols. If you pasted this, try typing it."

test "a code or a name that has a blank character or a line break is refused" with scenarios {
  (record, saved) = each((Record.batch, "SG-1"), (Record.nursery, "Sungai Baru"))
  play(() => {
    manager = signed_in("manager")
    (_, other) = (record.add(manager, saved), record.add(manager, "North"))
    twins = ["\u{2800}", "\u{fffc}", "\u{fff9}", "\u{1d159}"].map(blank => "{saved}{blank}")
    for name in twins + ["\u{2800}", "X\nY", "X\tY"] {
      expect record.add(manager, name) fails e and e.message == refused_character
      expect record.rename(manager, other, name) fails e and e.message == refused_character
    }
  })
}

// Unicode's classes of characters that may show nothing.
table Blank  | property: Str {
  control    | "Cc"
  format     | "Cf"
  private    | "Co"
  unassigned | "Cn"
  separator  | "Z"
  ignorable  | "Default_Ignorable_Code_Point"
}

fn Blank.character(self, pick: Int) -> Char {
  ranges = (unicode.property_ranges(@property) else panic("there's no such class")).chunks(2).list()
  range = ranges[pick % ranges.size]
  Char.of(range[0] + pick % (range[1] - range[0] + 1)) else panic("none of these is a surrogate")
}

// These are drawn as blanks too, though Unicode calls them symbols or letters.
const blank_glyphs: List<Char> = [
  '\u{115f}', '\u{2800}', '\u{303f}', '\u{3164}', '\u{ffa0}', '\u{fffc}', '\u{1d159}',
]

test "no character that shows nothing makes a new name, wherever it's put" (
  record: Record,
  drawn: [(Blank, u16); 12],
) with scenarios {
  set_time_limit(5m)
  play(() => {
    manager = signed_in("manager")
    _ = (record.add(manager, "Bukit Lima"), record.add(manager, "BukitLima"))
    other = record.add(manager, "North")
    var twins: List<Text> = ["\u{202e}amiL tikuB", "\u{2067}Lima \u{200f}Bukit"]  // drawn backward
    for blank in blank_glyphs + drawn.map(((class, pick)) => class.character(pick))[..] {
      twins.extend(["{blank}Bukit Lima", "Bukit{blank}Lima", "Bukit Lima{blank}", "{blank}"])
    }

    for name in twins.filter(it => not it.is_blank()) {
      expect record.add(manager, name) fails e and e.kind is :invalid
      expect record.rename(manager, other, name) fails e and e.kind is :invalid
    }
  })
}

test "ordinary names in any script are accepted" with scenarios {
  record = each(Record.all)
  play(() => {
    manager = signed_in("manager")
    for name in [
      "Vivero Peñón",
      "Ladang Sawit (Blok 2)",
      "สวนปาล์ม",
      "Vivero N° 2",
      "Питомник № 2",
      "D×P 12/27 + O’Neil & Co.®",
      "Vườn ươm Đắk Lắk",
      "Ọ̀gbà Ọ̀pẹ",
      "ताड़ नर्सरी",
      "مشتل النخيل",
      "نهال\u{200c}ستان",
      "ශ්\u{200d}රී ලංකා",
      "ចម្ការ\u{200b}ដូងប្រេង",
      "㈱山田\u{3000}種苗・第１",
      "㈜한국종묘",
    ] {
      expect record.add(manager, name) succeeds
    }
  })
}

test "accents and capitals make no new name, and the rule is only for codes and nurseries' names"
    with scenarios {
  play(() => {
    manager = signed_in("manager")
    id = add_nursery(manager, "Peñón")
    expect add_nursery(manager, "Pen\u{303}o\u{301}n") fails e
      and e.message == "Another nursery has that name."
    Record.nursery.rename(manager, id, "PEÑÓN")
    _ = (add_batch(manager, "SG-1"), add_nursery(manager, "SG-1"))

    expect add_nursery(manager, "Kebun 🌴") fails e and e.message == refused_character
    _ = manager.send(Server.nurseries.add(NurseryDetails { name: "Kebun", region: "Riau 🌴" }))
    _ = manager.send(Server.batches.add(BatchDetails {
      code: "SG-2",
      variety: "DxP 🌴",
      guarantee: 85,
    }))

    expect manager.send(Server.account.rename(Edit.of("Garden manager", "Al 🌴"))) == "Al 🌴"
  })
}

test "a code or a name is refused at its own field" with scenarios {
  typed = each("SG-1", "SG 🌴")
  play(() => {
    manager = signed_in("manager")
    _ = (add_batch(manager, "SG-1"), add_nursery(manager, "SG-1"))
    batch = BatchDetails { code: typed, variety: "DxP", guarantee: 85 }
    expect manager.post_call(Server.batches.add(batch)).text_at("field") == "code"
    nursery = NurseryDetails { name: typed, region: "" }
    expect manager.post_call(Server.nurseries.add(nursery)).text_at("field") == "name"
  })
}

// The last build that let these in saved them in a scene. Its batches are SG-1, SG-1 and U+2800,
// SG-3 and U+FFFC, and X and Y on two lines. Its nurseries are Sungai Baru, that and U+2800, and
// U+2800 alone.
const old_log: [u8] = embed "with_twins/state.0"
const old_spare_log: [u8] = embed "with_twins/state.1"

test "twins that were already saved stay as they are, and can be edited or renamed" with scenarios {
  play_on([("data/state.0", old_log), ("data/state.1", old_spare_log)], () => {
    skip_to("2027-03-02")
    manager = signed_in("manager")
    (batches, nurseries) =
      (manager.send(Server.batches.list()), manager.send(Server.nurseries.list()))
    expect batches.map(it => it.details.code) == ["X\nY", "SG-3\u{fffc}", "SG-1\u{2800}", "SG-1"]
    expect nurseries.map(it => it.details.name)
      == ["Sungai Baru", "Sungai Baru\u{2800}", "\u{2800}"]
    for it in batches {
      change = Edit.of(it.details, BatchDetails { ..it.details, guarantee: 90 })
      _ = manager.send(Server.batches.update(it.id, change))
    }

    for it in nurseries {
      change = Edit.of(it.details, NurseryDetails { ..it.details, region: "Riau" })
      _ = manager.send(Server.nurseries.update(it.id, change))
    }

    expect add_batch(manager, "SG-3") fails e and e.message == "Another batch has that code."
    Record.batch.rename(manager, batches[2].id, "SG-2")
    Record.batch.rename(manager, batches[1].id, "SG-3")
    Record.nursery.rename(manager, nurseries[1].id, "Sungai Lama")
  })
}
