import io
import system { FakeDisk }
import ./activity { Activity }
import ./history_audit
import ./index { Index }
import ./request { NewFields }
import ./samples {
  answer_to, bytes_read_by, change_of, file_slots, history_of, lay_out, make_change, new_index,
  numbered, tenfold,
}

with Fs, Disk, FileInfo, FileControl = FakeDisk.new()

// Each is the start of the next, so that a name which isn't matched whole shows up.
table Forename | text: Str {
  nameless     | ""
  jo           | "Jo"
  joan         | "Joan"
}

table Note | text: Str {
  empty    | ""
  page     | "p. 7"
  spaced   | "p. 7 "
}

type Action = withdraw | correct(Forename?, Note?)
type Step = add(Forename, Note) | typed(Forename, Note, Action) | any(Forename, Action) | again
type Steps = List<Step> where it.size <= 40

fn entry_of(forename: Str, note: Str) -> Entry {
  Entry { date: "1850", surname: "Kane", forename, parish: "Doon", note }
}

fn typed_out(entry: Entry, action: Action) -> Change {
  :correct(forename, note) = action else return Change { entry }
  Change {
    entry,
    corrected: entry_of(forename?.text else entry.forename, note?.text else entry.note),
  }
}

fn request_of(forename: Str, action: Action) -> Request {
  named = Request { date: "1850", surname: "Kane", forename, parish: "Doon" }
  :correct(new_forename, note) = action else return named
  new_fields = NewFields {
    forename: new_forename.map(one => copy one.text),
    note: note.map(one => copy one.text),
  }

  Request { ..named, new_fields }
}

fn entries_in(folder: Path) -> List<Entry> {
  io.read_text("{folder}/index.txt")
    .lines()
    .filter_map(line => Entry.from_line(line.trim_chars(" ")))
}

// The model types the notes into an index of its own. `made` has each change that a command with
// --any-note has stood for.
type Model { typed: Index, made: List<Change> = [] }

fn Model.answer(edit self, forename: Str, action: Action) -> Text {
  named = entries_in("typed").filter(entry => entry.forename == forename)
  if named.size > 1 {
    return "more than one entry has that date, surname, forename and parish, so give --note"
  }

  last_made = @made.last_where(change => {
    change.entry.forename == forename and change == typed_out(change.entry, action)
  })

  var answer = "no such entry"
  if named is [entry] {
    change = typed_out(entry, action)
    would_change = change.corrected is not some(corrected) or not entries_in("typed").has(corrected)
    if would_change and last_made is some(made) and made.entry.note != entry.note {
      return "that change was made before, to an entry with a different note, "
        + "so give --note to make it again"
    }

    answer = answer_to(@typed, :exact(change))
    if answer == "made" { @made.push(change) }
    if change.corrected != entry { return answer }
  }

  earlier = last_made else return answer
  latest = history_of(@typed).last_where(change => change.entry == earlier.entry)
  if latest == earlier { "already_made" } else { answer }
}

test "any commands leave the entries and the history that typing the notes would" (steps: Steps) {
  opened = new_index("i")
  var model = Model { typed: new_index("typed") }
  var last: (Forename, Action) = (:jo, :withdraw)
  for step in steps {
    if step is :any(forename, action) { last = (forename, action) }
    match step {
      :add(forename, note) => {
        line = opened.filing.line(entry_of(forename.text, note.text))
        expect opened.add(line) == model.typed.add(line)
      }
      :typed(forename, note, action) => {
        change = typed_out(entry_of(forename.text, note.text), action)
        expect answer_to(opened, :exact(change)) == answer_to(model.typed, :exact(change))
      }
      :any(_, _) | :again => {
        request = request_of(last.0.text, last.1)
        answer = answer_to(opened, :any_note(request))
        expect answer == model.answer(last.0.text, last.1)

        // Whatever came before, a command that succeeds can be repeated.
        if answer == "made" {
          expect answer_to(opened, :any_note(request)) == "already_made"
        }
      }
    }

    expect io.read("i/index.txt") == io.read("typed/index.txt")
    expect history_of(opened) == history_of(model.typed)
  }

  history_audit.check("i")
}

test "after a power cut at any point, repeating the command leaves the change made once" {
  set_time_limit(120s)
  action = each<Action>(:withdraw, :correct(none, :spaced), :correct(:joan, none))
  opened = new_index("i")
  for forename in ["Jo", "Joa"] {
    _ = opened.add(opened.filing.line(entry_of(forename, "p. 7")))
  }

  (request, change) = (request_of("Jo", action), typed_out(entry_of("Jo", "p. 7"), action))

  changes_before_cut = each(0..=50)
  Disk.power_loss_after = changes_before_cut
  var is_acknowledged = true
  _ = make_change(opened, :any_note(request)) catch _ { is_acknowledged = false }
  if changes_before_cut == 50 { expect is_acknowledged }  // So no point was left out.

  Disk.restart(each(0..4))
  is_made = history_of(opened) == [change]
  expect is_made or not is_acknowledged
  history_audit.check("i")
  expect make_change(opened, :any_note(request)) == if is_made { :already_made } else { :made }
  expect history_of(opened) == [change]
  expect Set.of(entries_in("i")) == Set.of(change.entries()[1..] + [entry_of("Joa", "p. 7")])
}

fn Step.run(self, opened: Index) {
  match self {
    :add(forename, note) => _ = opened.add(opened.filing.line(entry_of(forename.text, note.text)))
    :typed(forename, note, action) => {
      _ = answer_to(opened, :exact(typed_out(entry_of(forename.text, note.text), action)))
    }
    :any(forename, action) => _ = answer_to(opened, :any_note(request_of(forename.text, action)))
    :again => {}
  }
}

test "whatever comes between, a repeat does nothing that hasn't been done before" (
  note: Note,
  action: Action,
  between: Steps,
) {
  opened = new_index("i")
  Step.add(:jo, note).run(opened)
  request = request_of("Jo", action)
  if answer_to(opened, :any_note(request)) != "made" { return }

  for step in between {
    step.run(opened)
    earlier = history_of(opened)
    _ = answer_to(opened, :any_note(request))
    expect history_of(opened).all(change => earlier.has(change))
  }
}

fn numbered_request(from: Int, new_fields: NewFields?) -> Request {
  Entry { date, surname, forename, parish, .. } = numbered(from)
  Request { date, surname, forename, parish, new_fields }
}

test "with --any-note too, a change, a repeat and a refusal read little" {
  set_time_limit(120s)
  opened = lay_out(4000, slot => slot % 10 < 7, tenfold)
  for n in 0..2000 {
    earlier = change_of(50_000 + n, 60_000 + n)
    history.append(
      "i",
      history.prepare("i", history.NewRow { change: earlier, naming: :any_note }),
      earlier,
    )
  }

  io.remove("i/activity.json")
  for (request, expected) in [
    (numbered_request(10, NewFields { surname: "N020015" }), ["made", "already_made"]),
    (numbered_request(20, NewFields { note: "p. 7" }), ["made", "already_made"]),
    (numbered_request(30, none), ["made", "already_made"]),
    (numbered_request(5, none), ["no such entry", "no such entry"]),
  ] {
    for answer in expected {
      size = bytes_read_by(() => { expect answer_to(opened, :any_note(request)) == answer })
      expect size < history.size("i") / 3
    }
  }
}

test "a correction with --any-note can finish a growth that's overdue" {
  opened = lay_out(64, _ => true, tenfold)
  Activity { entry_count: 1 }.save("i")
  request = numbered_request(0, NewFields { surname: numbered(9999).surname })
  expect make_change(opened, :any_note(request)) == :made and file_slots().size > 64
  expect make_change(opened, :any_note(request)) == :already_made
  expect history_of(opened) == [change_of(0, 9999)]
}
