// Checks a search's conditions against the messages that it could find, so that a mistyped one is
// refused and doesn't read as "it never happened".
import tasks
import server/listener
import ./build_id { BuildId }
import ./condition { Condition, Mismatch }
import ./dictionary { Dictionary, Message, Name }
import ./search { Search }
import ./shelf { Shelf }

// Only the closest miss is kept, so the order in which dictionaries are added doesn't matter.
pub type Candidates {
  conditions: List<Condition>,
  message: u16?,
  pub readonly builds: Set<BuildId> = Set(),
  pub readonly has_fit: Bool,  // One message fits all the conditions, or there are none.
  closest: Miss? = none,
  unknown_names: Set<Name>,
}

// A message fits the conditions before the one at this position, and not that one.
data Miss { at: Int, mismatch: Mismatch }

fn Miss.closeness(self) -> (Int, Int) { (@at, Int(@mismatch)) }

pub fn new(search: Search) -> Candidates {
  Candidates {
    conditions: search.conditions,
    message: search.message,
    has_fit: search.conditions.is_empty(),
    unknown_names: Set.of(search.conditions.map(it => it.name)),
  }
}

// Returns false if the build has no dictionary.
pub fn Candidates.add_build(edit self, build: BuildId, edit shelf: Shelf, may_keep: Bool) -> Bool {
  @builds.has(build) or shelf.consult(build, may_keep, own => @add(own))
}

pub fn Candidates.add(edit self, own: Dictionary) {
  if @has_fit or not @builds.add(own.build) { return }
  var names = Map<Name, Set<Text>>()
  for number, message in own.messages {
    if @message is not none and @message != number { continue }
    miss = first_miss(@conditions, own, message, edit names) else {
      @has_fit = true
      return
    }

    if miss.closeness() >= (@closest else miss).closeness() { @closest = miss }
    for field in message.fields { @unknown_names.swap_remove(field.name) }

    // A long filter and a large dictionary can take seconds.
    if not tasks.yield_now() { fail listener.EndReason.aborted }
  }
}

// `names` has the names in each enumeration or set of flags that has been looked into so far.
fn first_miss(
  conditions: [Condition],
  own: Dictionary,
  message: Message,
  edit names: Map<Name, Set<Text>>,
) -> Miss? {
  for at, condition in conditions {
    field = message.fields.first_where(it => it.name == condition.name)
      else return Miss { at, mismatch: :name }
    mismatch = condition.mismatch(own, field, (type_name, word) => {
      names
        .get_or_insert_by(type_name, () => Set.of(own.named_type(type_name).names.values()))
        .has(word)
    }) else continue

    return Miss { at, mismatch }
  }

  none
}

// `number` counts the conditions from 1.
pub data UnfitCondition { number: Int, why: Text }

// Returns none if there's no candidate, or if one fits.
pub fn Candidates.refusal(self) -> UnfitCondition? {
  if @has_fit { return none }
  miss = try @closest
  name = @conditions[miss.at].name
  why = match miss.mismatch {
    :name if @unknown_names.has(name) => "the name {name} is unknown"
    :name => "{name} is in no message that fits the earlier conditions"
    :index | :operator | :value => "the {miss.mismatch.name} doesn't suit {name}"
  }

  UnfitCondition { number: miss.at + 1, why }
}

// The filter may be right for the boots that it couldn't be checked against.
pub fn UnfitCondition.with_doubt(self, unchecked_boots: Int) -> UnfitCondition {
  doubt: Text = match unchecked_boots {
    0 => ""
    1 => ", but 1 boot has no dictionary to check against"
    else => ", but {unchecked_boots} boots have no dictionary to check against"
  }

  UnfitCondition { number: @number, why: @why + doubt }
}
