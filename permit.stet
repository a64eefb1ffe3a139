// The permit that a bucket has to hold in order to borrow.
//
// It has a module of its own, so that the only way for token_bucket.stet to get one is to call
// `issue`, and a claim there can say who may. test/back_doors.sh checks that it offers no more.

// The private field is what stops other modules from making one.
internal type Permit { seal: () }

// This isn't `restricted`, since each importer that borrows would then have to grant it.
internal fn issue() -> Permit { Permit { seal: () } }
