// Writes JSON that may be too large to hold, a chunk at a time.
import json { Json }

pub fn add_member<T: Json>(edit out: json.Encoder, name: Str, value: T) {
  out.add_name(name)
  out.add_value(value, json.encode_to<T>)
}

// After each item, this gives `send` what has been written so far.
pub fn send_list<T: Json, E>(edit out: json.Encoder, name: Str, items: [T], send: fn([u8]) fails E)
    fails E {
  out.add_name(name)
  out.open_list()
  for item in items {
    out.add_value(item, json.encode_to<T>)
    send(out.take_written())
  }

  out.close_list()
}
