// What the tests share with the scripts in test/, which can't import a .tests file.

import weighted { Message }

// Takes a message to its bytes and back, as a transport does.
pub fn carried(message: Message) -> Message {
  Message.decode(message.encode()) else panic("a message's own bytes decode")
}
