// The queue of changes that wait for the period's end, and which of them replace others.
import ./ledger { Days }
import ./timeline { Midnight }

pub type Change = switch(plan: Text) | pause(days: Days) | cancel
pub type Kind = switch | pause | cancel

pub fn Change.kind(self) -> Kind {
  match self {
    :switch(_) => :switch
    :pause(_) => :pause
    :cancel => :cancel
  }
}

// The customer's latest wish wins wherever two can't both be met.
table replaces(newer: Kind, older: Kind) -> Bool {
  :cancel | _       => true
  _       | :cancel => true
  :switch | :switch => true
  :pause  | :pause  => true
  _       | _       => false
}

// A change, and the number of the history's entry that asked for it.
pub data Request { entry: Size, change: Change }

// How a request left the queue. `by` is the number of a later entry.
pub type Fate =
  | took_effect(day: Midnight)
  | bought(by: Size)  // an early renewal paid for the new plan, whose days now wait their turn
  | replaced(by: Size)
  | withdrawn(by: Size)

pub type Queue {
  pub readonly waiting: List<Request> = [],
  pub readonly fates: Map<Size, Fate> = Map(),  // by the request's entry
}
  // No two waiting changes contradict each other.
  claim every i in 0..@waiting.size {
    every j in 0..i {
      not replaces(@waiting[i].change.kind(), @waiting[j].change.kind())
    }
  }

  // So the customer never has two plans or two pauses coming, or anything beside a cancellation.
  claim every i in 0..@waiting.size {
    every j in 0..i { @waiting[i].change.kind() != @waiting[j].change.kind() }
  }
  claim if @waiting.any(request => request.change is :cancel) { @waiting.size == 1 }

  // No request vanishes.
  claim every method {
    every request in old @waiting { @waiting.has(request) or @fates.has(request.entry) }
  }

  // A request waits or has a fate, but never both, and its fate stays as it was recorded.
  claim every request in @waiting { not @fates.has(request.entry) }
  claim every i in 0..@waiting.size {
    every j in 0..i { @waiting[i].entry != @waiting[j].entry }
  }
  claim every method {
    every entry, fate in old @fates { @fates.get(entry) == fate }
  }

// This is true if the entry's request is waiting or has a fate.
pub spec fn Queue.knows(self, entry: Size) -> Bool {
  @fates.has(entry) or any request in @waiting { request.entry == entry }
}

internal fn Queue.new() -> Queue { Queue {} }

pub fn Queue.has(self, kind: Kind) -> Bool {
  @waiting.any(request => request.change.kind() == kind)
}

pub fn Queue.find(self, kind: Kind) -> Request? {
  claim (result is not none) == @has(kind)
  claim if result is some(request) { request.change.kind() == kind and @waiting.has(request) }

  @waiting.first_where(request => request.change.kind() == kind)
}

// Takes the waiting change of this kind, if there is one, out of the queue.
internal fn Queue.settle(edit self, kind: Kind, fate: Fate) -> Request? {
  claim result == (old self).find(kind)
  claim every other: Kind { @has(other) == (other != kind and (old self).has(other)) }
  claim every other: Kind { other == kind or @find(other) == (old self).find(other) }
  claim every request in old @waiting {
    if request.change.kind() == kind {
      @fates.get(request.entry) == fate
    } else {
      @waiting.has(request)
    }
  }

  claim every request in @waiting { (old @waiting).has(request) }
  claim every entry: Size { @knows(entry) == (old self).knows(entry) }

  at = try @waiting.find_where(request => request.change.kind() == kind)
  @fates[@waiting[at].entry] = fate
  @waiting.remove(at)
}

internal fn Queue.settle_all(edit self, fate: Fate) {
  claim @waiting.is_empty()
  claim every request in old @waiting { @fates.get(request.entry) == fate }
  claim every entry: Size { @knows(entry) == (old self).knows(entry) }

  for kind in Kind.all { _ = @settle(kind, fate) }
}

internal fn Queue.add(edit self, request: Request) {
  proved require not @knows(request.entry)

  claim @waiting.has(request)
  claim @find(request.change.kind()) == request
  claim every kind: Kind {
    replaces(request.change.kind(), kind) or @find(kind) == (old self).find(kind)
  }

  claim every older in old @waiting {
    if replaces(request.change.kind(), older.change.kind()) {
      @fates.get(older.entry) == :replaced(request.entry)
    } else {
      @waiting.has(older)
    }
  }

  claim every other in @waiting { other == request or (old @waiting).has(other) }
  claim every entry: Size {
    @knows(entry) == (entry == request.entry or (old self).knows(entry))
  }

  claim every kind: Kind {
    @has(kind)
      == (kind == request.change.kind()
        or ((old self).has(kind) and not replaces(request.change.kind(), kind)))
  }

  for older in Kind.all {
    if replaces(request.change.kind(), older) { _ = @settle(older, :replaced(request.entry)) }
  }

  @waiting.push(request)
}
