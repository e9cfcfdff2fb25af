// The search under "Questions", and the one in "Merge".
import calls { Edit, Seen }
import test_tabs { BrowserTab, css }
import server/scenarios { TestClient, kill, start, wait }
import ./browse { Filter }
import ./helpers {
  asked, hire, id_of, invited, is_warned, listed, mark, merge_into, replied, retire_thread, revise,
  seen_question, separate_thread, signed_in, take_thread_down,
}
import ./main { play }
import ./merging
import ./payday_story { Payday }
import ./people
import ./replies
import ./state { SeenReply }
import ./threads

with scenarios

// ## Searching by name

const payday = "When is payday?"
const parking = "Where do I park?"
const salary = "First salary date?"

data Scene {
  ann: TestClient,
  cy: TestClient,
  di: TestClient,
  sam: TestClient,
  payday_id: Text,
  parking_id: Text,
  salary_id: Text,
  cys_reply: SeenReply,
}

// Cy and Sam, who is staff, reply to Ann's question about payday. Cy also asks about parking.
fn Scene.new() -> Scene {
  Payday { ann, cy, di, main: payday_id, duplicate: salary_id, .. } = Payday()
  (sam, _) = invited("sam", :staff, full_name: "Sam Whitlock")
  cys_reply = replied(cy, payday_id, "Ask payroll.")
  _ = replied(sam, payday_id, "The 25th.")
  parking_id = asked(cy, parking, :office)
  Scene { ann, cy, di, sam, payday_id, parking_id, salary_id, cys_reply }
}

fn found(reader: TestClient, search: Str) -> List<Text> { listed(reader, Filter { search }) }

// Each day that has something, with its count.
fn calendar(reader: TestClient, search: Str) -> List<(Int, Int)> {
  results = reader.send(Server.browse.list(Filter { search }, 1))
  results.calendar.map(it => (Int(it.day), it.count)).sorted()
}

test "any part of a name finds what that person asked or replied to, whatever its case or accents" {
  play(() => {
    scene = Scene()
    mark(scene.di, scene.payday_id)
    for reader in [scene.di, scene.sam] {
      expect found(reader, "okafor") == [parking, payday]
      expect calendar(reader, "okafor") == [(5, 1), (12, 1)]
      for search in ["NUNEZ", "núñ", "Ann Núñez", "whitlock"] {
        expect found(reader, search) == [payday]
      }

      // A mark and an email address are secret, and no word runs from one name into another.
      for search in ["moreau", "example", "okaforsam", "whitlockcy"] {
        expect found(reader, search).is_empty()
      }
    }
  })
}

test "every word has to be found, but each may be in the question, a reply or a name" {
  play(() => {
    di = Scene().di
    for search in ["okafor payday", "okafor 25th", "nunez okafor", "payday"] {
      expect found(di, search) == [payday]
    }

    expect found(di, "park okafor") == [parking] and found(di, "okafor salary").is_empty()
  })
}

test "the filters narrow a search by name" {
  play(() => {
    scene = Scene()
    (di, okafor) = (scene.di, Filter { search: "okafor" })
    expect listed(di, Filter { ..okafor, topic: :pay }) == [payday]
    expect listed(di, Filter { ..okafor, topic: :work }).is_empty()
    expect listed(di, Filter { ..okafor, from: 1, to: 6 }) == [parking]
    expect listed(di, Filter { ..okafor, status: :unanswered }) == [parking]
    retire_thread(scene.parking_id)
    expect listed(di, okafor) == [payday]
    expect listed(di, Filter { ..okafor, status: :retired }) == [parking]
  })
}

test "a thread counts once however often a name is in it, and a deleted reply doesn't count" {
  play(() => {
    scene = Scene()
    (cy, di) = (scene.cy, scene.di)
    again = replied(cy, scene.payday_id, "Or your manager.")
    praise = replied(di, scene.payday_id, "Okafor is right.")
    expect found(di, "okafor") == [parking, payday] and calendar(di, "okafor") == [(5, 1), (12, 1)]
    for reply in [scene.cys_reply, again] { cy.send(Server.replies.delete(Seen.of(reply))) }
    expect found(di, "okafor") == [parking, payday]
    di.send(Server.replies.delete(Seen.of(praise)))
    expect found(di, "okafor") == [parking]
  })
}

test "someone whose account is disabled is still found, after a restart" {
  play(() => {
    scene = Scene()
    scene.sam.send(Server.people.set_disabled(id_of(scene.sam, "ann"), true))
    kill()
    start([])
    expect found(scene.di, "nunez") == [payday]
  })
}

test "both search boxes find names and say so, and suggestions go by titles alone" with test_tabs {
  play(() => {
    scene = Scene()
    (hint, box) = ("Search questions, replies and names", "Search for the main thread")
    office = scene.sam.open_tab("/questions/{scene.parking_id}")
    office.click("Merge")
    expect office.attribute(box, "placeholder") == hint
    office.type(box, "lindqvist")
    expect office.texts(css("dialog .title")) == [salary]
    office.type(box, "okafor")
    expect office.texts(css("dialog .title")) == [payday]

    tab = scene.di.open_tab("/questions")
    expect tab.attribute("Search", "placeholder") == hint
    tab.type("Search", "okafor")
    expect tab.texts(css(".title")) == [parking, payday]
    expect tab.texts(css("#results h2")) == ["2 questions"]
    expect tab.texts(css(".days .busy")) == ["5", "12"]

    tab.visit("/ask")
    tab.type("Your question", "Okafor")
    wait(1s)
    expect tab.count(css("aside .title")) == 0
    expect scene.sam.send(Server.merging.candidates(asked(scene.di, "Okafor"), "")).total == 0
  })
}

test "in a merged thread, the names and words all have to be in one of its threads" {
  play(() => {
    scene = Scene()
    di = scene.di
    merge_into(scene.salary_id, scene.payday_id)
    for search in ["lindqvist", "lindqvist salary"] {
      expect found(di, search) == [payday] and calendar(di, search) == [(3, 1), (12, 1)]
    }

    expect found(di, "lindqvist nunez").is_empty() and found(di, "lindqvist payday").is_empty()
    separate_thread(scene.salary_id)
    expect found(di, "lindqvist") == [salary]
  })
}

test "only staff and its asker find a question by a hidden name, even if the asker replied" {
  play(() => {
    scene = Scene()
    (ann, di, id) = (scene.ann, scene.di, scene.payday_id)
    _ = replied(ann, id, "Thank you.")
    revise(ann, id, it => { it.hides_name = true })
    for search in ["nunez", "nunez payday", "nunez thank", "nunez okafor"] {
      for other in [scene.cy, di] {
        expect found(other, search).is_empty() and calendar(other, search).is_empty()
      }

      expect found(ann, search) == [payday] and found(scene.sam, search) == [payday]
    }

    expect scene.sam.send(Server.merging.candidates(scene.parking_id, "nunez")).total == 1
    for search in ["payday", "thank", "okafor payday", "whitlock"] {
      expect found(di, search) == [payday]
    }

    revise(ann, id, it => { it.hides_name = false })
    expect found(di, "nunez") == [payday]
  })
}

test "a hidden name is still found where someone has written it" {
  play(() => {
    scene = Scene()
    revise(scene.ann, scene.payday_id, it => { it.hides_name = true })
    _ = replied(scene.cy, scene.payday_id, "Dr. Núñez runs payroll.")
    expect found(scene.di, "nunez") == [payday] and found(scene.di, "ann nunez").is_empty()
  })
}

test "a name that's hidden in a merged thread is found only on a reply to another of its threads" {
  play(() => {
    scene = Scene()
    (ann, di) = (scene.ann, scene.di)
    _ = replied(ann, scene.payday_id, "Thank you.")
    reply = replied(ann, scene.salary_id, "I'd like to know too.")
    revise(ann, scene.payday_id, it => { it.hides_name = true })
    (duplicate_id, main_id, main) =
      each((scene.payday_id, scene.salary_id, salary), (scene.salary_id, scene.payday_id, payday))
    merge_into(duplicate_id, main_id)
    expect found(di, "nunez salary") == [main] and found(di, "nunez payday").is_empty()
    ann.send(Server.replies.delete(Seen.of(reply)))
    expect found(di, "nunez").is_empty() and found(scene.sam, "nunez") == [main]
  })
}

// ## The search boxes

table SearchBox | field: Str {
  questions     | "[aria-label=Search]"
  merge         | "dialog [role=combobox]"
}

// Opens the box for Sam. A merge is of the thread about salary.
fn SearchBox.open(self, scene: Scene) -> BrowserTab {
  tab = scene.sam.open_tab(match self {
    :questions => "/questions"
    :merge => "/questions/{scene.salary_id}"
  })

  if self is :merge { tab.click("Merge") }
  tab
}

// All that can take a box off the screen, apart from its own buttons.
type Upset =
  | enter
  | escape
  | reload
  | leave
  | merge
  | retire
  | take_down
  | delete
  | demote
  | disable

fn Upset.happen(self, scene: Scene, tab: BrowserTab) {
  (admin, bo, id) = (signed_in("admin"), signed_in("bo"), scene.salary_id)
  match self {
    :enter => tab.press("enter")
    :escape => tab.press("escape")
    :reload => tab.reload()
    :leave => {
      tab.visit("/desk")
      tab.back()
    }
    :merge => merge_into(id, scene.parking_id)
    :retire => retire_thread(id)
    :take_down => take_thread_down(id)
    :delete => bo.send(Server.threads.delete(seen_question(bo, id)))
    :demote => admin.send(Server.people.set_role(id_of(admin, "sam"), :member))
    :disable => admin.send(Server.people.set_disabled(id_of(admin, "sam"), true))
  }

  wait(15s)
}

test "no search is taken for unsaved text, whatever happens to its box" with test_tabs {
  set_time_limit(2m)
  (box, upset) = (each(SearchBox.all), each(Upset.all))
  play(() => {
    scene = Scene()
    tab = box.open(scene)
    tab.type(css(box.field), "nunez")
    upset.happen(scene, tab)
    expect not is_warned(tab) and not tab.screen().contains("“nunez”")
  })
}

test "an unsaved reply or question is still quoted when its thread goes" with test_tabs {
  play(() => {
    scene = Scene()
    (office, own) = (
      scene.sam.open_tab("/questions/{scene.salary_id}"),
      signed_in("bo").open_tab("/questions/{scene.salary_id}"),
    )
    office.type("Your reply", "Ask payroll.")
    office.click("Merge")
    office.type(css(SearchBox.merge.field), "nunez")
    own.click("Edit question")
    own.type("Your question", "Second salary date?")
    Upset.delete.happen(scene, office)
    expect is_warned(office) and office.screen().contains("Ask payroll.")
    expect not office.screen().contains("nunez")
    expect is_warned(own) and own.screen().contains("Second salary date?")
  })
}

const too_long = "Search for up to 200 characters."

fn SearchBox.titles(self, tab: BrowserTab) -> List<Text> {
  tab.texts(css(if self is :merge { "dialog .title" } else { ".title" }))
}

test "every word of a long search counts, and one that's too long says so" with test_tabs {
  box = each(SearchBox.all)
  play(() => {
    scene = Scene()
    title = "Подскажите, пожалуйста, когда именно выплачивается первая зарплата и куда нужно отправить банковские реквизиты?"
    _ = asked(hire("anna", 12, full_name: "Анна Иванова"), title)
    _ = asked(hire("boris", 7, full_name: "Борис Петров"), title)
    (tab, field) = (box.open(scene), css(box.field))
    tab.type(field, title)
    expect box.titles(tab).size == 2
    tab.type(field, "{title} Петров")
    expect box.titles(tab) == [Text(title)]
    expect tab.has_text(
      css(if box is :merge { "dialog" } else { "#results" }),
      if box is :merge { "Day 7" } else { "Борис Петров" },
    )
    tab.type(field, "{title} zzzz")
    expect box.titles(tab).is_empty()

    for count in [200, 201, 200] {
      tab.type(field, "я".repeat(count))
      expect box.titles(tab).is_empty() and tab.value(field) == "я".repeat(count)
      expect tab.is_visible(too_long) == (count == 201)
    }
  })
}

// Their letters take from one to four bytes.
table Alphabet | letter: Str {
  latin        | "w"
  cyrillic     | "я"
  japanese     | "の"
  rare_chinese | "𠮷"
}

type Length = Int where 40 <= it <= 400

// The last word alone tells two threads apart.
test "a search is either read to its end or refused, whatever its length and script" (
  box: SearchBox,
  alphabet: Alphabet,
  length: Length,
) with test_tabs {
  set_time_limit(2m)
  play(() => {
    scene = Scene()
    for id in [scene.payday_id, scene.parking_id] {
      _ = replied(scene.di, id, alphabet.letter.repeat(200))
    }

    tab = box.open(scene)
    for count in [Int(length), 200, 201] {
      search = "{alphabet.letter.repeat(count - 5)} park"
      tab.type(css(box.field), search)
      expect tab.value(css(box.field)) == search and tab.is_visible(too_long) == (count > 200)
      expect box.titles(tab) == if count > 200 { [] } else { [Text(parking)].list() }
    }
  })
}
