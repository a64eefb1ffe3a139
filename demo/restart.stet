import json { Json }
import token_bucket { Bucket, Limits }

pub data Saved { limits: Limits, may_borrow: Bool, balance: Int }

Saved is Json

pub fn save(edit bucket: Bucket, now_ns: Int) -> Saved {
  bucket.refill(now_ns)
  Saved { limits: bucket.limits, may_borrow: bucket.may_borrow, balance: bucket.balance() }
}

pub fn restore(saved: Saved, now_ns: Int) -> Bucket {
  if saved.may_borrow {
    Bucket.borrowing(saved.limits, now_ns)
  } else {
    Bucket(saved.limits, now_ns)
  }
}
