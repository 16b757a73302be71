expect source_name("Abuse+FBL_1@mail-2.example") == "abuse+fbl_1@mail-2.example"
expect source_name("a".repeat(255)) is not none
expect source_name(each("", "a".repeat(256), "a b", "a\n", "a/b", "é")) is none
