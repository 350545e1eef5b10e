// The things that only some roles may do. src/access.stet says who may, and the page is told.
pub type Permission =
  | call_guests
  | see_money
  | set_budget
  | set_lifetime
  | invite_hosts
  | give_roles
