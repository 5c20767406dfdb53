// A member's role. Each one includes those below it, and `http.Staff` means a reviewer or an admin.
pub const admin = 2
pub const reviewer = 1
pub const advertiser = 0
