// The two parties to a lease. Finance and the technicians are both on the studio's side.

pub type Side = lessor | studio
