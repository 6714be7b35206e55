// The work that a search has left, and the answers that it remembers.
//
// Calls of a remembered relation that are alike share one table, which has their answers so far and
// the work that could find more. Each such call is a reader of that table. A reader that has seen
// every answer runs the table until it finds one more, so no answer is sought before it's wanted.
//
// In a loop, the table is running already. The reader then sleeps, and the search backtracks. A new
// answer wakes the reader, which goes on where it left off, so no work is done twice.
//
// python/remembering.py does the same for the printed code, and has to do it in the same order.
import ./values { Value }

// A position in a search's tables.
pub type TableId = u32

// The example has a table for its work, though it remembers no answers.
pub const example_table: TableId = 0

// A position in a search's calls. A deep search spends most of its time filling memory with calls
// and choices, so their fields are narrow. Like the values in a Store, no more would fit in memory.
pub type CallId = u32

// The call that a search starts with.
pub const example_call: CallId = 0

// Calls are alike if they have the same one of these. A function is a relation in one direction.
pub data CallKey { function: Size, inputs: List<Value> }

// A call that takes its answers from the table `source`.
pub data Reader { call: CallId, source: TableId, seen: u32 = 0 }

// A call that may have more answers.
pub type Choice = rules(call: CallId, tried: u32) | answers(Reader)

pub fn Choice.call(self) -> CallId {
  match self {
    :rules(call, _) => call
    :answers(reader) => reader.call
  }
}

// `owner` is the table that the reader is finding answers for.
pub data Sleeper { reader: Reader, owner: TableId }

pub data Table {
  choices: List<Choice>,  // The last is tried first.
  answers: Map<List<Value>, CallId> = Map(),  // Each has the call that first derived it.
  woken: Deque<Reader> = Deque(),  // These are taken up once there's no choice left.
  sleepers: Deque<Sleeper> = Deque(),  // Those that wait for this table's next answer.
  asked_by: TableId? = none,  // While it's running, the table that's waiting for it.
}

pub type Tables {
  pub readonly all: List<Table>,
  pub readonly current: TableId = example_table,
  by_key: Map<CallKey, TableId> = Map(),
}

pub fn Tables.new() -> Tables {
  Tables { all: [Table { choices: [:rules(example_call, 0)] }] }
}

pub fn Table.has_work(self) -> Bool { not @choices.is_empty() or not @woken.is_empty() }

// An answer with no values is the only one that there can be.
pub fn Table.is_settled(self) -> Bool { @answers.size == 1 and @answers.key_at(0).is_empty() }

// How many rules the choice at this position has tried, if there's one and it isn't a reader.
pub spec fn tried_at(all: [Table], id: Int, at: Int) -> u32? {
  table = try all.get(id)
  if table.choices.get(at) is some(:rules(_, tried)) { tried } else { none }
}

pub fn Tables.last_choice(self) -> Choice? { @all[@current].choices.last() }

pub fn Tables.push_choice(edit self, choice: Choice) { @all[@current].choices.push(choice) }

pub fn Tables.drop_choice(edit self) { _ = @all[@current].choices.pop() }

pub fn Tables.replace_choice(edit self, choice: Choice) {
  edit choices = @all[@current].choices
  choices[choices.size - 1] = choice
}

pub fn Tables.find(self, key: CallKey) -> TableId? { @by_key.get(key) }

// Adds a table whose answers are to be found by this call.
pub fn Tables.add(edit self, take key: CallKey, call: CallId) -> TableId {
  id = u32(@all.size)
  @by_key.put(key, id)
  @all.push(Table { choices: [:rules(call, 0)] })
  id
}

// If the current table has no choice left, takes up a woken reader, or else goes back to the table
// that asked. Returns false if the example has nothing left to do.
pub fn Tables.find_work(edit self) -> Bool {
  claim every id: Size, at: Size { tried_at(@all, id, at) == tried_at(old @all, id, at) }

  edit table = @all[@current]
  if not table.choices.is_empty() { return true }
  if table.woken.pop_front() is some(reader) {
    table.choices.push(:answers(reader))
    return true
  }

  if @current == example_table { return false }
  @stop_running()
  true
}

// Goes back to the table that asked. Its last choice is the reader that it asked for.
fn Tables.stop_running(edit self) {
  @current = @all[@current].asked_by.take() else panic("only the example runs without being asked")
}

// Moves on the reader that's the last choice. Returns the position of its next answer, if its table
// has one. Otherwise that table starts running, or if it can't, the reader sleeps.
pub fn Tables.advance(edit self, reader: Reader) -> Size? {
  // A reader is given each answer in turn, and none twice.
  spec has_more = (old @all).get(reader.source) is some(table) and reader.seen < table.answers.size
  claim (result is not none) == has_more
  claim if result is some(at) {
    at == reader.seen
      and @last_choice() is some(:answers(next))
      and next.seen == at + 1
      and next.source == reader.source
      and next.call == reader.call
  }

  // Otherwise it's only given up if there can't be another.
  claim if result is none {
    @all.get(reader.source) is some(table)
      and (table.is_settled()
        or table.sleepers.last() == Sleeper { reader, owner: old @current }
        or (@current == reader.source and table.asked_by == old @current))
  }

  edit source = @all[reader.source]
  if reader.seen < source.answers.size {
    @replace_choice(:answers(Reader { ..reader, seen: reader.seen + 1 }))
    return Int(reader.seen)
  }

  if source.asked_by is none and source.has_work() {
    source.asked_by = @current
    @current = reader.source
  } else {
    if not source.is_settled() {
      source.sleepers.push_back(Sleeper { reader, owner: @current })
    }

    @drop_choice()
  }

  none
}

// Returns whether the answer is new to the current table. If so, that table stops running, and the
// last choice is the reader that it ran for.
pub fn Tables.add_answer(edit self, take outputs: List<Value>, call: CallId) -> Bool {
  // The table keeps each distinct answer, in the order found, and nobody sleeps through a new one.
  claim (old @all).get(old @current) is some(before)
    and @all.get(old @current) is some(after)
    and result == not before.answers.has(old outputs)
    and if result {
      after.answers.keys() == before.answers.keys() + [old outputs] and after.sleepers.is_empty()
    } else {
      after.answers.keys() == before.answers.keys()
    }

  id = @current
  edit table = @all[id]
  if table.answers.has(outputs) { return false }
  table.answers.put(outputs, call)
  if table.is_settled() {
    table.choices.clear()
    table.woken.clear()
  }

  @stop_running()
  @wake_sleepers(id)
  true
}

spec fn sleeper_count(all: [Table]) -> Int { all.sum(table => table.sleepers.size) }

spec fn is_awake(sleeper: Sleeper, all: [Table]) -> Bool {
  all.get(sleeper.owner) is some(owner) and (owner.is_settled() or owner.woken.has(sleeper.reader))
}

spec fn keeps_readers(all: [Table], before: [Table]) -> Bool {
  all.size == before.size and every id, table in before {
    every sleeper: Sleeper {
      if table.sleepers.has(sleeper) { all[id].sleepers.has(sleeper) or is_awake(sleeper, all) }
    }
  }
}

// A table only runs when it's asked, so if a woken reader's owner isn't running, the readers that
// would ask it are woken too.
fn Tables.wake_sleepers(edit self, id: TableId) {
  claim @all.get(id) is some(table) and table.sleepers.is_empty()

  // No reader of any table is lost. It sleeps on, or is woken, or its owner needs no more answers.
  claim keeps_readers(@all, old @all)

  var pending: List<TableId> = [id]
  while pending.pop() is some(source) {
    invariant pending.has(id) or (@all.get(id) is some(table) and table.sleepers.is_empty())
    invariant keeps_readers(@all, old @all)
    decreases pending.size + sleeper_count(@all)

    spec left = pending.size + sleeper_count(@all)
    while @all[source].sleepers.pop_front() is some(sleeper) {
      invariant keeps_readers(@all, old @all) and pending.size + sleeper_count(@all) <= left
      decreases sleeper_count(@all)

      edit owner = @all[sleeper.owner]
      if owner.is_settled() { continue }
      owner.woken.push_back(sleeper.reader)
      if owner.asked_by is none { pending.push(sleeper.owner) }
    }
  }
}
