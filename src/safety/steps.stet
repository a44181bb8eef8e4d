// A site's own methods, each with the proof that it's good conduct.
import ../messages { Message }
import ../site { Site }
import ./conduct { is_good_conduct, is_in_step }
import ./history { is_lawful }

pub fn receive(edit site: Site, message: Message, sent: ProofOnly<List<Message>>) -> Message? {
  proved require is_in_step(site, sent) and is_lawful(sent, site.weights)
  proved require sent.has(message) and message.is_for(site.id)
  claim is_good_conduct(old site, site, result, sent)

  site.receive(message)
}

pub fn time_out(edit site: Site, sent: ProofOnly<List<Message>>) -> Message? {
  proved require is_in_step(site, sent) and is_lawful(sent, site.weights)
  claim is_good_conduct(old site, site, result, sent)

  site.time_out()
}
