// The inputs and the limits that several routes' requests share.
import server/http
import ./geometry { Spot }

// The name of an account, a pit, a slope rule or a road.
pub type Name = Text where 1 <= it.char_count() <= 100

pub type Spots = List<Spot> where not it.is_empty(), "can't be empty"

// For a route whose body lists blocks. It has room for about 200,000.
pub const long_list = http.Options { max_body: 16 << 20, memory: 1 << 30, cpu: 10s, time_limit: 2m }

// For a route that loads a whole pit, and works out its answer from that.
pub const whole_pit = http.Options { max_body: 1 << 20, memory: 1 << 30, cpu: 60s, time_limit: 2m }
