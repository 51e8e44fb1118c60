import ../../share/invisible { as_shown }

// A person's name, which keeps to its own place whichever way it runs. Where only a text will do,
// use `names.in_sentence`.
pub view Name(name: Str) { <bdi>{as_shown(name)}</bdi> }
