// How many items a list sends at once.
pub type PageSize = Int where 1 <= it <= 200
pub const default_page_size = 50
