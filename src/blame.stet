// Who is holding up the pipeline at one instant.

// What the relay at a joint is waiting for.
pub type Flow =
  | awaiting_data  // for the stage before to write
  | awaiting_room  // for the stage after to read
  | closed

// In this module, `flows[i]` is the joint between stage i and stage i + 1.
pub fn is_backed_up(flows: [Flow], stage: Size) -> Bool { flows.get(stage) == :awaiting_room }

pub fn is_starved(flows: [Flow], stage: Size) -> Bool { flows.get(stage - 1) == :awaiting_data }

// Returns the stage that the end of the pipeline is waiting for. It starts at the last stage with
// work to do, and goes upstream for as long as each one is starved.
pub fn culprit(is_running: [Bool], flows: [Flow]) -> Size {
  require is_running.size == flows.size + 1
  claim result < is_running.size

  // It isn't waiting for data itself.
  claim result == 0 or flows[result - 1] is not :awaiting_data

  // It isn't backed up behind any later stage, however distant.
  claim every joint in result..flows.size { flows[joint] is not :awaiting_room }

  // Every later stage that's running is starved, and so is each stage between the two.
  claim every later in result + 1..is_running.size {
    if is_running[later] {
      every joint in result..later { flows[joint] is :awaiting_data }
    }
  }

  // It's running, or has a joint that's waiting on it, unless no stage is running.
  claim is_running[result]
    or not is_running.has(true)
    or (result > 0 and flows[result - 1] is :awaiting_room)
    or (result < flows.size and flows[result] is :awaiting_data)

  var stage = flows.size
  while stage > 0 and not is_running[stage] and not is_backed_up(flows, stage - 1) { stage -= 1 }

  while is_starved(flows, stage) { stage -= 1 }

  stage
}

test "the stage between a full joint and an empty one is the culprit" {
  all_running = [true; 4]
  expect culprit(all_running, [:awaiting_data, :awaiting_data, :awaiting_data]) == 0
  expect culprit(all_running, [:awaiting_room, :awaiting_data, :awaiting_data]) == 1
  expect culprit(all_running, [:awaiting_room, :awaiting_room, :awaiting_data]) == 2
  expect culprit(all_running, [:awaiting_room, :awaiting_room, :awaiting_room]) == 3
}

test "a sort is innocent while it waits for input, and to blame once it has it all" {
  expect culprit([true, true, true], [:awaiting_data, :awaiting_data]) == 0
  expect culprit([false, true, true], [:closed, :awaiting_data]) == 1
  expect culprit([false, true, true], [:closed, :awaiting_room]) == 2
}

test "a stage that runs on after its reader has quit is what's being waited for" {
  expect culprit([true, false, false], [:closed, :closed]) == 0
}
