// Random histories in which the test keeps a journal of what the user did. What's salvaged is then
// worked out from that, and not from the volume, so it can't share a mistake with the program or
// the model about what a tree means. Only files' own blocks are lost, so damage hides nothing.
import io
import random
import system { FakeDisk, FakeStdout }
import ./helpers {
  commit, line_about, lose_report, new_volume, newest_generation, put, put_damaged, remove,
  take_output,
}
import ./layout { block_size }
import ./recovery
import ./rescue

with Fs, Disk, FileInfo, FileControl = FakeDisk.new(), Stdout, Console = FakeStdout.new()

const paths: List<Text> = ["a", "d/b"]

type State = absent | intact(Text) | damaged(generation: Int)

// A change that the user made. `last` is the newest generation that has it without a restore.
data Change { state: State, first: Int, last: Int }

// What generation 2, which is chosen, has at a path, what's there now, and the changes between.
data Journal { start: State, now: State, changes: List<Change> = [] }

// Some can be gone back to, since they end with a block.
fn any_contents(edit rng: random.Rng) -> Text {
  block = "7".repeat(block_size)
  unique = "{rng.below(1_000_000)}"
  ["", "", block, block + unique, unique][rng.below(5)]
}

fn make_a_change(edit rng: random.Rng, path: Str, now: State) -> State {
  match rng.below(6) {
    0 | 1 if now != :absent => {
      remove(path)
      :absent
    }
    2 => {
      put_damaged(path, blocks: 2, lost: [1])
      :damaged(newest_generation())
    }
    else => {
      contents = any_contents(edit rng)
      put(path, contents)
      :intact(contents)
    }
  }
}

fn Journal.record(edit self, state: State) {
  at = newest_generation()
  if state != @now {
    @changes.push(Change { state, first: at, last: at })
  } else if edit @changes.last() is some(change) and change.last == at - 1 {
    change.last = at
  }

  @now = state
}

fn Journal.newest_intact(self) -> Change? { @changes.last_where(it => it.state is :intact(_)) }

// Returns the newest damaged version, if no intact one follows it.
fn Journal.newest_damage(self) -> Change? {
  newest = try @changes.last_where(it => it.state != :absent)
  if newest.state is :damaged(_) { newest } else { none }
}

fn Journal.restore_line(self, path: Str) -> Text? {
  first = try @changes.first()
  intact = @newest_intact() else {
    if @newest_damage() is some(it) {
      return "lost        {path}  (damaged in generation {it.last})"
    }

    return "lost        {path}  (only its deletion in generation {first.first}: it comes back)"
  }

  var line = "salvaged    {path}  (from generation {intact.last}"
  if @newest_damage() is some(it) { line.add("; a later version, in {it.last}, is damaged") }
  if @changes.last() is some(Change { state: :absent, .. }) {
    last_version = @changes.find_last_where(it => it.state != :absent) else panic("it's salvaged")
    line.add("; deleted in generation {@changes[last_version + 1].first}")
  }

  line + ")"
}

fn Journal.whole(self) -> Change? {
  if @newest_intact() is some(change) { return change }
  if @start == :absent { none } else { Change { state: @start, first: 2, last: 2 } }
}

fn Journal.rescue_line(self, path: Str) -> Text? {
  damage =
    @newest_damage() else return "whole       {path}  (from generation {(try @whole()).last})"
  var line = "partial     {path}  (from generation {damage.last}; missing bytes 4096-8191"
  if @whole() is some(it) { line.add("; whole from generation {it.last}") }
  line + ")"
}

fn check_a_rescue(journals: [Journal]) {
  _ = take_output()
  rescue.run("v", "out")
  list = take_output()
  for i, journal in journals {
    expect line_about(paths[i], list) == journal.rescue_line(paths[i])
    if journal.whole()?.state is some(:intact(contents)) {
      expect Fs.files["out/whole/{paths[i]}"] == contents.bytes
    }
  }

  io.remove_tree("out")
}

// The disk then loses the restore's report, so that generation 2 is chosen again.
fn check_a_restore(edit journals: [Journal], in_place: Bool) {
  _ = take_output()
  recovery.restore("v", in_place: in_place)
  list = take_output()
  files = helpers.newest_files()
  for i, edit journal in journals {
    expect line_about(paths[i], list) == journal.restore_line(paths[i])
    journal.now = journal.start
    if journal.newest_intact() is some(Change { state: :intact(contents), last, .. }) {
      folder = if in_place { "" } else { "recovered-{newest_generation()}/generation-{last}/" }
      expect files.has("{folder}{paths[i]}={contents}")
      if in_place { journal.now = :intact(contents) }
    }
  }

  lose_report()
}

test "what's salvaged or rescued is the last intact version that the user saved" {
  set_time_limit(120s)
  var rng = random.new(each(0..200))
  _ = new_volume()
  starts = paths.map(_ => if rng.below(4) == 0 { none } else { some(any_contents(edit rng)) })
  commit(
    List
      .filled_by(paths.size, i => (paths[i][..], starts[i].map(text => text[..])))
      .filter(((_, it)) => it is not none)
  )
  put_damaged("keeps the roots damaged", blocks: 1, lost: [0])
  var journals = starts.map(start => {
    state: State = if start is some(contents) { :intact(contents) } else { :absent }
    Journal { start: state, now: state }
  })

  for _ in 0..rng.below(12) {
    if rng.below(6) == 0 {
      check_a_restore(edit journals, in_place: rng.below(2) == 0)
      continue
    }

    changed = rng.below(paths.size)
    state = make_a_change(edit rng, paths[changed], journals[changed].now)
    for i, edit journal in journals {
      journal.record(if i == changed { state } else { journal.now })
    }
  }

  check_a_rescue(journals)
  check_a_restore(edit journals, in_place: rng.below(2) == 0)
}
