// What an application keeps between a choice and its outcome.

// Tickets are numbered from 0 in the order of their issue. The stamp is random, so that a ticket
// from another bandit, or from before a restart, isn't taken for the one that has its number.
pub data Ticket { number: Size, stamp: u32 }
