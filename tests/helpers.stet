// The helpers that the tests share with the scripts in test/, which can't import a .tests file.

import weighted { Message }

pub fn decoded(wire: [u8]) -> Message { Message.decode(wire) else panic("intact bytes decode") }

// Takes a message to its bytes and back, as a transport does.
pub fn carried(message: Message) -> Message { decoded(message.encode()) }
