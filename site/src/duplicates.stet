// What the pages of a duplicate and of its main thread say about each other.
import calls
import icons { Icon }
import ../../share/days
import ../../src/merging
import ../../src/state { Duplicate, SeenDuplicate, Summary }
import ../../src/threads { MainThread }

pub view MergedNotice(thread: Summary, main: MainThread) {
  live decision = calls.deciding_on(SeenDuplicate { id: thread.id, main_id: main.id })

  <div id="merged" class="alert primary">
    <Icon name={icons.merge}/>
    <div>
      <strong>"Merged into " <a href="/questions/{main.id}">{main.title}</a></strong>
      <p>"That's the main thread for this question. This one takes no more replies or marks."</p>
      if thread.is_mine and thread.hides_name {
        <p>
          "Your name stays hidden here, but it will be shown on a reply to someone else's thread."
        </p>
      }
    </div>
    if thread.allowed.has(:separate) {
      <button class="small end" on.click={await Server.merging.separate(@decision.seen)}>
        "Separate"
      </button>
    }
  </div>
}

pub view AlsoAskedAs(duplicates: [Duplicate]) {
  <div id="duplicates" class="stack">
    <h2>"Also asked as"</h2>
    <ul>
      for duplicate in duplicates {
        <li>
          <a href="/questions/{duplicate.id}">{duplicate.title}</a>
          <small class="muted">{days.label(duplicate.day)}</small>
        </li>
      }
    </ul>
  </div>
}
