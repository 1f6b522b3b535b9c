// Each place's picture, as an SVG path that's about 20 across, with (0, 0) in its middle.
import ../rules/town { Symbol }

pub table outline(symbol: Symbol) -> Str {
  :house    => "M-9 0L0-8L9 0M-6.5-2V7H6.5V-2M-2 7V2H2V7"
  :office   => "M-8 8H8M-5 8V-8H5V8M-2-4.5H2M-2-1H2M-2 2.5H2M0 8V6"
  :station  => "M-6 4V-5Q-6-8-3-8H3Q6-8 6-5V4ZM-6-2H6M0-8V-2M-3 1h.1M3 1h.1M-3 4L-6 8M3 4L6 8"
  :bus_stop => "M-6 9V-9M-9 9H-3M-6-8H8V3H-6M-2.5-5H4.5V-1H-2.5ZM-1.5-1V.5M3.5-1V.5"
  :shop     => "M-6-7H6L9-2Q6 2 3-2Q0 2-3-2Q-6 2-9-2ZM-6.5 0V7H6.5V0M0 7V3"
  :cup      => "M-7-2H4V3Q4 7 0 7H-3Q-7 7-7 3ZM4-1C10-2 10 5 4 4M-4-5V-8M1-5V-8"
  :book     => "M0-4Q-4-7-8-5.5V5.5Q-4 4 0 7Q4 4 8 5.5V-5.5Q4-7 0-4V7"
  :tree     => "M0-9L5-2H2.5L7.5 5H-7.5L-2.5-2H-5ZM0 5V9"
  :tower    => "M-6-4L0-10L6-4M-4.5-5V9H4.5V-5M2 0A2 2 0 1 0-2 0A2 2 0 1 0 2 0M0 9V6"
  :anchor   => "M0-4V8M-3.5-1H3.5M-8 2Q-7 8 0 8Q7 8 8 2M0-4A2.3 2.3 0 1 0-.1-4"
  :heart    => "M0 8C-15-2-5-12 0-4C5-12 15-2 0 8Z"
}

pub const boot = "M-5-10H4V-6H-5ZM-4-6V9H0V7L3 9H8Q11 9 11 3Q9 5 3 1V-6M-11-1H-7M-10 4H-7"
