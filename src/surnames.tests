test "a surname is the same however it's typed" {
  (one, other) = each(
    ("Lee", " LEE "),
    ("García", "Garcia"),
    ("Garci\u{301}a", "García"),
    ("Nguyễn", "Nguyen"),
    ("O'Brien", "O’Brien"),
    ("OʼBrien", "Obrien"),
    ("de la Cruz", "DeLaCruz"),
    ("Smith-Jones", "Smith Jones"),
    ("Weiß", "Weiss"),
    ("Sørensen", "Sorensen"),
    ("Yıldız", "YILDIZ"),
    ("Ｌｅｅ", "Le\u{200d}e"),
  )
  expect key(one) == key(other) and look_alike(one, other)
}

test "some different surnames look alike" {
  (one, other) = each(
    ("Smith", "Smyth"),
    ("Chen", "Cheng"),
    ("Lee", "Le"),
    ("Wang", "Yang"),
    ("Johnson", "Johnstone"),
    ("García López", "Lopez"),
  )
  expect key(one) != key(other) and look_alike(one, other)
}

test "other surnames don't" {
  (one, other) = each(("Lee", "Park"), ("O'Neil", "O'Brien"), ("Park", "Patel"), ("田中", "佐藤"))
  expect key(one) != key(other) and not look_alike(one, other)
}

test "looking alike goes both ways" (one: Text, other: Text) {
  expect look_alike(one, other) == look_alike(other, one)
}
