// A member's role. Each one includes those below it, and `http.Staff` means a reviewer or an admin.
pub const admin = 2  // Every higher role is an admin's too.
pub const reviewer = 1
pub const advertiser = 0

// A new admin outranks everyone so far. So they can dismiss any earlier admin, and none of those
// can dismiss them.
pub fn for_new_admin(taken: [Int]) -> Int {
  claim result >= admin and every role in taken { result > role }

  max(admin, (taken.max() else advertiser) + 1)
}
