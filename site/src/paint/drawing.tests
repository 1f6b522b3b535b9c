test see_through {
  "#fffaec", 0.92 => "rgb(255 250 236 / 0.92)"
  "#8236a8", 0.05 => "rgb(130 54 168 / 0.05)"
}
