// Turns river gauge readings into daily flows.

fn main() {}
