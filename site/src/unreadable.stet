// What was saved as a register and can't be read. It's kept until someone discards it.
import ./saving { register_key, saved_register }

// Before the slot saves over a text that it can't read, it copies that to a key that starts so.
const set_aside_prefix = "{register_key}.unread"

pub helper unreadable_registers(saved: saved_register) {
  pub var texts = List<Text>()

  task follow_saved {
    restart on saved.is_unreadable

    find()
  }

  pub fn find() {
    @texts = Set.of(keys().filter_map(key => Storage.get(:local, key))).into_list()
  }

  pub fn erase(text: Str) {
    for key in keys() {
      if Storage.get(:local, key) == text { _ = Storage.set(:local, key, none) }
    }

    find()
  }

  fn keys() -> List<Text> {
    Storage.keys(:local).filter(
      key => key.starts_with(set_aside_prefix) or (key == register_key and saved.is_unreadable)
    )
  }
}
