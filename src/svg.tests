test millimeters {
  12, 300 => "1.016mm"
  5, 300  => "0.423mm"
  15, 400 => "0.953mm"  // exactly halfway
  1, 9600 => "0.003mm"
  4000, 1 => "101600.000mm"
}
