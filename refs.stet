// References. They're part of this module so that only a node can make one or change its weight.

part of node

// A reference to an object. It's unique, so the compiler refuses to copy one without splitting its
// weight, or to use one that has been given up. One that's forgotten keeps its object alive.
pub unique type Ref {
  pub readonly object: ObjectId,
  pub readonly holder: NodeId,
  internal readonly share: Share,
}

pub fn Ref.weight(self) -> Int { @share.weight }

// Whether the weight is a forwarder's, and not the object's own.
pub fn Ref.is_forwarded(self) -> Bool { @share.account.kind == :forwarder }

// Whether one reference could stand for both of these, and still be sent.
internal spec fn can_merge(first: Ref, second: Ref) -> Bool {
  first.object == second.object
    and first.holder == second.holder
    and first.share.account == second.share.account
    and first.weight() + second.weight() < 1 << 32
}

// Whether this reference is as it was before, but for this much more weight.
internal spec fn Ref.has_only_gained(self, before: Ref, weight: Int) -> Bool {
  @object == before.object
    and @holder == before.holder
    and @share.account == before.share.account
    and @weight() == before.weight() + weight
}
