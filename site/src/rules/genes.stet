// All of a tree's variety comes from these hashes. Growth draws no random numbers, which is why its
// future can be known.

// A new gene, which has no likeness to those made with other salts.
pub fn mixed(gene: u32, salt: Int) -> u32 {
  var bits = gene +% u32.wrap(salt) *% 0x9e3779b9 +% 0x7f4a7c15
  bits = (bits ^ (bits >> 16)) *% 0x85ebca6b
  bits = (bits ^ (bits >> 13)) *% 0xc2b2ae35
  bits ^ (bits >> 16)
}

// A number from 0 up to 1.
pub fn share(gene: u32, salt: Int) -> F64 { F64(mixed(gene, salt)) / 4294967296.0 }

// A number from -1 up to 1.
pub fn quirk(gene: u32, salt: Int) -> F64 { share(gene, salt) * 2.0 - 1.0 }

test "quirks stay in their range" (gene: u32, salt: Int) { expect -1.0 <= quirk(gene, salt) < 1.0 }
