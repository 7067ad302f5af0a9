// Who may do what. Handlers look inside rows only through these functions, and don't test the
// caller themselves.
//
// An engineer may do anything with their own rows, and nothing with anyone else's.

import server/http
import server/private_rows { Private, Reader }
import server/saved_state { Operator, Tx }
import ./recording { Listing, Recording }
import ./run { Run }
import ./state { State }

// Who is asking. The field is private, so that handlers can't test a role or read a row themselves.
pub check Viewer { reader: Reader }

pub fn viewer_for(caller: http.SignedIn<Text>) -> Viewer {
  claim result.reader.owner == caller.id

  Viewer { reader: private_rows.read_as(caller.id) }
}

// Who a change is for, which a handler can't set. Use this inside a change, so that a proof of the
// rules knows it too.
pub fn writer_for(tx: Tx) -> Viewer {
  claim result.reader.owner == tx.user_id

  Viewer { reader: private_rows.read_as(tx.user_id) }
}

// For background work on an engineer's run. No route has an Operator.
pub fn worker_for(_operator: Operator, owner: Str) -> Viewer {
  claim result.reader.owner == owner

  Viewer { reader: private_rows.read_as(owner) }
}

// The engineer whose rows the viewer works with.
pub fn Viewer.owner(self) -> Str { @reader.owner }

// The key of one of those rows.
pub fn Viewer.key(self, id: Str) -> (Text, Text) { (@owner(), id) }

// Returns none if the viewer may not see this row.
pub fn Viewer.open<T: Copy + Owned>(self, stored: Private<T>) -> T? {
  claim if result is not none { stored.owner == @reader.owner }

  stored.read(@reader)
}

pub fn Viewer.listing(self, state: State, name: Str) -> Listing? {
  @open(try state.recordings.get(@key(name)))
}

pub fn Viewer.recording(self, state: State, name: Str) -> Recording? {
  @listing(state, name)?.recording
}

pub fn Viewer.run(self, state: State, id: Str) -> Run? { @open(try state.runs.get(@key(id))) }
