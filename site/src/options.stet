// Ways of watching, which don't change what the tortoises do.
pub var is_see_through = false
pub var is_slow_motion = false

pub live speed = if @is_slow_motion { 0.2 } else { 1.0 }

pub fn toggle_see_through() { @is_see_through = not @is_see_through }
pub fn toggle_slow_motion() { @is_slow_motion = not @is_slow_motion }
