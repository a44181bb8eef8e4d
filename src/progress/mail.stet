// The messages that a round has yet to deliver. Nothing here is compiled.
import ../messages { Body, Message }
import ./polls { is_answer }

// The network has dealt with the messages before `position`, and has taken the one at `position` to
// the sites before `next_site`.
pub spec data Mail { messages: [Message], position: Int, next_site: Int }

pub spec fn Mail.is_due(self, at: Int, from: Int, to: Int) -> Bool {
  0 <= at < @messages.size
    and @messages[at].from == from
    and (@messages[at].to is :everyone or (@messages[at].to is :only(id) and id == to))
    and (at > @position or (at == @position and to >= @next_site))
}

pub spec fn Mail.carries(self, from: Int, to: Int, body: Body) -> Bool {
  any at, message in @messages { @is_due(at, from, to) and message.body == body }
}

pub spec fn Mail.carries_answer(self, from: Int, to: Int, question: Body) -> Bool {
  any at, message in @messages { @is_due(at, from, to) and is_answer(question, message.body) }
}
