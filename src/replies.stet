// What the server sends. A reply is one line of JSON.
import format
import json { Json }
import ./refusal { Refusal }
import ./requests { RequestId }

pub data Loaded { revision: Int }

pub type Reply = loaded(Loaded) | error(Refusal)
pub Reply is Json { tag = :member("type") }

data Envelope is Json { id: RequestId?, reply: format.Flat<Reply> }

// A reply has no id if it's about the whole connection.
pub fn encode(id: RequestId?, take reply: Reply) -> Text {
  json.encode(Envelope { id, reply: format.Flat(reply) }) + "\n"
}
