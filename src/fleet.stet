// The servers in an incident.

pub type Label = failing | healthy | unknown

// A server's upload is finished once a responder says that all of its files have been sent.
pub data Server { label: Label = :unknown, is_finished: Bool = false }
