type Event = send_byte | send_three | read_byte | read_all | flush | read_file

// The model knows which key each byte in the terminal is from, and what the program has read.
test "a key seems read just if it was, unless the program's other reads hide that it wasn't" (
  events: List<Event>,
) {
  var receipt = Receipt.new(), waiting = List<Int>(), count = 0
  var last_key = -1, left_to_read = 1, has_read_since = false, is_hidden = false
  for key, event in events.first_items(30) {
    match event {
      :send_byte | :send_three => {
        size = if event is :send_byte { 1 } else { 3 }
        if waiting.is_empty() { is_hidden = false }
        receipt.note_sent(size, is_behind: not waiting.is_empty(), is_line_mode: false)
        waiting.grow_by(size, key)
        last_key = key
        left_to_read = size
        has_read_since = false
      }
      :read_byte | :read_all => if not waiting.is_empty() {
        size = if event is :read_byte { 1 } else { waiting.size }
        left_to_read -= waiting[..size].count(from => from == last_key)
        waiting.remove_range(0, size)
        count += size
        has_read_since = true
        receipt.note_read()
      }
      :flush => waiting.clear()
      :read_file => {
        count += 64
        is_hidden = is_hidden or has_read_since or waiting.any(from => from != last_key)
      }
    }

    receipt.note_count(count)
    if left_to_read == 0 {
      expect receipt.seems_read()
    } else if not (is_hidden and has_read_since) {
      expect not receipt.seems_read()
    }
  }
}

fn after_sending(size: Size, is_line_mode: Bool = false) -> Receipt {
  var receipt = Receipt.new()
  receipt.note_count(1000)
  receipt.note_sent(size, is_behind: false, is_line_mode: is_line_mode)
  receipt
}

test "no read brings back a key that was lost" {
  var receipt = after_sending(1)
  receipt.note_lost()
  receipt.note_read()
  receipt.note_count(2000)
  expect not receipt.seems_read()
}

test "a read is taken on trust if the count doesn't rise" {
  var receipt = after_sending(3)
  receipt.note_read()
  receipt.note_count(each(0, 1000))
  expect receipt.seems_read()
}

test "a count that's too low is only held against a program if it's the last" {
  last = each(some(1001), none)
  var receipt = after_sending(3)
  receipt.note_read()
  receipt.note_count(1001)
  receipt.note_last_count(last)
  expect receipt.seems_read() == (last is none)
}

test "of a long line, only what the terminal keeps has to be read" {
  is_line_mode = each(true, false)
  var receipt = after_sending(5000, is_line_mode)
  receipt.note_read()
  receipt.note_count(1000 + 4096)
  expect receipt.seems_read() == is_line_mode
}
