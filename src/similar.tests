import test_tabs { css }
import unicode
import server/scenarios { TestClient, wait }
import ./helpers { asked, hire, joined, mark, merge_into, retire_thread, signed_in }
import ./main { play }
import ./merging

with scenarios

test "typing a question brings up those that share its words, best first" with test_tabs {
  play(() => {
    ann = hire("ann", 30)
    _ = (asked(ann, "Is there bike parking?"), asked(ann, "Where do I park?"))
    _ = asked(ann, "Where can I get lunch?")
    retire_thread(asked(ann, "Parking a bike at the old office"))

    tab = hire("bo", 3).open_tab("/ask")
    tab.type("Your question", "Where can I park my bike?")
    wait(1s)
    expect tab.texts(css("aside .title")) == ["Is there bike parking?", "Where do I park?"]
    tab.type("Your question", "Where can I?")
    wait(1s)
    expect tab.count(css("aside .title")) == 0
    expect joined("mal").send(Server.similar.to("Parking")) fails e and e.kind is :forbidden
  })
}

test "just four are suggested, the most marked first and then the newest" with test_tabs {
  play(() => {
    ann = hire("ann", 12)
    ids = List.filled_by(6, at => asked(ann, "Laptop {at + 1}"))
    mark(hire("cy", 4), ids[0])
    tab = hire("bo", 5).open_tab("/ask")
    tab.type("Your question", "My laptop")
    wait(1s)
    expect tab.texts(css("aside .title")) == ["Laptop 1", "Laptop 6", "Laptop 5", "Laptop 4"]
  })
}

fn suggested(reader: TestClient, title: Str) -> List<Text> {
  reader.send(Server.similar.to(title)).map(it => it.title)
}

test "the same title is suggested, and so is one that shares a two-letter word in capitals"
    with test_tabs {
  play(() => {
    (ann, bo) = (hire("ann", 12), hire("bo", 5))
    for title in ["How do I get my ID?", "Where is HR?", "Is it far?"] { _ = asked(ann, title) }
    tab = bo.open_tab("/ask")
    tab.type("Your question", "how do i get my id")
    wait(1s)
    expect tab.texts(css("aside .title")) == ["How do I get my ID?"]
    expect suggested(bo, "HR phone number") == ["Where is HR?"]
    for title in ["Who runs IT?", "Where can I?"] { expect suggested(bo, title).is_empty() }

    office = signed_in("admin").open_tab("/questions/{asked(bo, "Where is HR?")}")
    office.click("Merge")
    expect office.texts(css("dialog .title")) == ["Where is HR?"]
    expect office.texts(css("dialog small")) == ["Day 12 · 0 replies · 0 marks"]
  })
}

test "punctuation hides no shared word, and the same title comes before the most marked" {
  play(() => {
    (ann, cy) = (hire("ann", 12), hire("cy", 4))
    cases = [
      ("[VPN] will not connect", "VPN is down"),
      ("¿Cuándo cobramos?", "Cuándo llega"),
      ("«Зарплата» задерживается", "Зарплата"),
      ("Is there Wi-Fi?", "Wi-Fi password"),
      ("Who fixes the A/C?", "A/C is loud"),
      ("Як змінити ім'я?", "Ім’я на бейджі"),
    ]
    for (title, _) in cases { _ = asked(ann, title) }
    for (title, typed) in cases { expect suggested(cy, typed) == [Text(title)] }

    _ = asked(ann, "Bike parking?")
    mark(cy, asked(ann, "Is bike parking free?"))
    expect suggested(cy, "bike parking") == ["Bike parking?", "Is bike parking free?"]
  })
}

test "a duplicate's title brings up its main thread first, unless that's retired" {
  play(() => {
    (ann, cy) = (hire("ann", 12), hire("cy", 4))
    main = asked(ann, "Badges")
    merge_into(asked(ann, "How do I get my ID?"), main)
    mark(cy, asked(ann, "I lost my ID"))
    expect suggested(cy, "How do I get my ID") == ["Badges", "I lost my ID"]
    offered =
      signed_in("admin").send(Server.merging.candidates(asked(cy, "how do I get my ID"), ""))
    expect offered.threads.map(it => it.title) == ["Badges", "I lost my ID"]
    retire_thread(main)
    expect suggested(cy, "How do I get my ID") == ["how do I get my ID", "I lost my ID"]
  })
}

// ## Any titles

// In every script.
const punctuation: List<Char> = all_punctuation()

fn all_punctuation() -> List<Char> {
  var found = List<Char>()
  for code in 0..0x20000 {
    if Char.of(code) is some(it) and unicode.category(it).label.starts_with("P") { found.push(it) }
  }

  found
}

test "no mark of punctuation hides a word, or makes a title another" {
  set_time_limit(2m)
  play(() => {
    ann = hire("ann", 12)
    _ = (asked(ann, "VPN down"), asked(ann, "Can I"))
    expect punctuation.size > 800
    for it in punctuation {
      expect suggested(ann, "my{it}VPN{it}is") == ["VPN down"]
      expect suggested(ann, "{it}Can{it}I{it}") == ["Can I"]
    }
  })
}

// When sharing a word makes two titles alike.
type Weight = always | in_capitals | never_counts

table Term | small: Str | capitals: Str | weight: Weight {
  vpn      | "vpn"      | "VPN"         | :always
  cuando   | "cuando"   | "CUÁNDO"      | :always
  zarplata | "зарплата" | "ЗАРПЛАТА"    | :always
  gongzi   | "工资"     | "工资"        | :always
  hr       | "hr"       | "HR"          | :in_capitals
  it_dept  | "ит"       | "ИТ"          | :in_capitals
  place    | "where"    | "WHERE"       | :never_counts
  me       | "i"        | "I"           | :never_counts
}

// The numbers pick the punctuation on each side of it.
data Written { term: Term, is_in_capitals: Bool, before: u16, after: u16 }

fn title_of(words: [Written]) -> Text {
  words
    .map(it => {
      (before, after) = (Int(it.before) % punctuation.size, Int(it.after) % punctuation.size)
      spelling = if it.is_in_capitals { it.term.capitals } else { it.term.small }
      "{punctuation[before]}{spelling}{punctuation[after]}"
    })
    .join(" ")
}

fn Written.is_shared_with(self, other: Written) -> Bool {
  @term == other.term and match @term.weight {
    :always => true
    :in_capitals => @is_in_capitals and other.is_in_capitals
    :never_counts => false
  }
}

test "suggestions match a plain model, however the titles are written" (
  titles: [[Written; 2]; 4],
  others: [[Written; 2]; 8],
) {
  set_time_limit(2m)
  play(() => {
    ann = hire("ann", 12)
    for words in titles { _ = asked(ann, title_of(words)) }
    retyped = titles.map(words => {
      words.map(it => Written { ..it, is_in_capitals: not it.is_in_capitals, before: it.after })
    })

    for typed in retyped + others.map(words => words.list()) {
      scored = titles.reversed().map(words => {
        is_same = words.map(it => it.term) == typed.map(it => it.term)
        shared = typed.count(word => words.any(other => word.is_shared_with(other)))
        (not is_same, -shared, title_of(words))
      })

      alike = scored.filter(it => not it.0 or it.1 < 0).sorted_by(it => (it.0, it.1))
      expect suggested(ann, title_of(typed)) == alike.map(it => it.2)
    }
  })
}
