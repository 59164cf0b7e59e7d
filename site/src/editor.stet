// Which form is open. Each works on a draft of its own, and changes nothing until it's saved.

pub type Form = traveler

pub var form: Form? = none

pub fn open(next: Form) { @form = next }

pub fn close() { @form = none }
