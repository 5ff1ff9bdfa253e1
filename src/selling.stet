// The commands that a salesperson gives from their desk.
import ./accounts { Account }
import ./calls { LeadId }
import ./chats { Chat }
import ./desks
import ./leads { Assignment, Lead }
import ./protocol { SalesCommand }
import ./state { State }
import ./team { Name }

pub fn run(edit state: State, name: Name, command: SalesCommand, now: Moment) {
  match command {
    :set_ready(is_ready) => desks.set_ready(edit state, name, is_ready)
    :accept(id) => accept(edit state, name, id, now)
    :pass(id) => {
      _ = state.calls.offer_to(id, name)
      _ = state.calls.end_offer(id, :passed)
    }
    :say(id, text) => chats.say_to_prospect(edit state, name, id, text)
    :end(id) => chats.end(edit state, name, id)
  }
}

fn accept(edit state: State, taker: Name, id: LeadId, now: Moment) {
  offer = state.calls.offer_to(id, taker)
  call = state.calls.remove(id)
  enquiry = call.enquiry
  lead = if offer.choice.account() is some(found) {
    Lead { enquiry, account: found.account, taker, charge: none }
  } else {
    account = state.accounts.add(Account { company: enquiry.company, owner: taker, tenure: :won })
    Lead { enquiry, account, taker, charge: state.team.charge(taker, enquiry.answers.score()) }
  }

  state.leads.add(id, lead, Assignment {
    called_at: call.called_at,
    score: enquiry.answers.score(),
    estimate: enquiry.answers.estimate(),
    ended_offers: call.ended_offers,
    offer,
    accepted_at: now,
  })

  chats.begin(edit state, id, Chat { prospect: call.session, salesperson: taker })
}
