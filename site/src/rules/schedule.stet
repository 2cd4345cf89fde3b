// A drill lasts five days, from midnight on Monday. The gates are set once in each watch.

pub const hours_per_watch = 6
pub const watch_count = 20
pub const hour_count = watch_count * hours_per_watch

pub type Watch = Int where 0 <= it < watch_count
