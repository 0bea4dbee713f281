// The words of a trail, which says how a share got from its charge to whoever pays it.
import ./bill { Name }
import ./inventory { Handoff, Payer }
import ./policy { RuleId }

// Where the inventory leads. `steps` has every step by which costs were handed on. If they then got
// stuck, it leaves out that last step, since a policy may still say who pays.
pub data Route { payer: Payer, steps: Text }

// `ruling` says who pays in place of nobody, if a policy does.
pub fn Route.trail(self, ruling: Str? = none) -> Text {
  // With no gap, only a charge that names no resource can have a ruling, and that has no steps.
  id = @payer.gap() else return ruling else @steps
  separator = if @steps.is_empty() { "" } else { step_separator }
  "{@steps}{separator}{id} > {ruling else name_of(@payer)}"
}

pub const step_separator = "; "

// `whole` is the sum of the weights of the resource's handoffs. There's no step if it's stuck.
pub fn step(id: Name, handoff: Handoff, whole: i128) -> Text? {
  to: Text = match handoff.to {
    :resource(next) => next
    :payer(payer) => name_of(payer)
  }

  match handoff.basis {
    :owner => "{id} > {to} (owner)"
    :parent => "{id} > {to} (parent)"
    :usage => "{id} > {to} (used {handoff.weight} of {whole})"
    :stuck => none
  }
}

pub fn ruling(rule: RuleId, payer: Payer, proportion: Str) -> Text {
  "{name_of(payer)} (policy {rule}, {proportion})"
}

fn name_of(payer: Payer) -> Text {
  if payer is :team(team) { "team {team}" } else { "nobody" }
}
