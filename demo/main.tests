const tidied = """
  # Packing list

  # Buy these on the way.
  food [
    # gone stale
  ]
  tools [ # heaviest bag
    drill # charge it first,
          # and pack the bits
    # Borrowed from Ann.
    saw # both sharp
    , # the rest are Bob's
    wrench
    , # more to come
  ]

  """

test "the packing list keeps every comment" { expect tidy(packing_list) == tidied }

test "tidying it again changes nothing" { expect tidy(tidied) == tidied }
