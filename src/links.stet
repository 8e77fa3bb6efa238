// The secrets of take-down links, of which only a hash is ever saved.
import sha256
import server/store

pub type Hash = [u8; 32]

// This is the hash that `auth.new_token` gives.
pub fn hash_of(secret: Str) -> Hash { sha256.sha256(secret) }

// The store's rules can't see a request, so a change notes here that it came by a link. Other
// modules can't write the fields, so that takes the secret, and not just a hash from the store.
pub type LastUse { pub readonly hash: Hash? = none, pub readonly count: Int = 0 }

pub LastUse is store.Row

pub fn LastUse.new() -> LastUse { LastUse {} }

pub fn LastUse.note(edit self, secret: Str) {
  @hash = hash_of(secret)
  @count += 1
}
