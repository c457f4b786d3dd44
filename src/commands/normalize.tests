import server/scenarios { run_command }
import /src/main { printed, refused, with_tool }
import /src/model

test "normalize prints a line for each code" with scenarios {
  with_tool(() => {
    expect run_command("normalize ns100p_3d50p_14d1n 7D1N_3D1N")
      == printed("14D1N_3D50P_NS100P\n7D1N_NS1N")
  })
}

test "normalize writes amounts to the cent, and equal ones are the same penalty" with scenarios {
  codes = "3d150a_14d025.5a_7D25.50A 3D150A_3D150.00A_NS0.5A 30D0A_7D1N_1D0.00A 7D50A_3D50P"
  with_tool(() => {
    expect run_command("normalize {codes}") == printed("""
      14D25.50A_3D150.00A_NS150.00A
      3D150.00A_NS0.50A
      7D1N_1D0P_NS0P
      7D50.00A_3D50P_NS50P
      """)
  })
}

test "a bad code is named, and nothing else is printed" with scenarios {
  with_tool(() => {
    expect run_command("normalize 7D1N 7D1N_3D150P")
      == refused(`in the code "7D1N_3D150P", "3D150P" is more than 100 percent`)
    expect run_command("normalize 3D1N_3D2N")
      == refused(`in the code "3D1N_3D2N", 3D has two different penalties`)
    expect run_command("normalize NS1N_3D1N_ns02n")
      == refused(`in the code "NS1N_3D1N_ns02n", NS has two different penalties`)
  })
}

test "a bad amount is named, and so are two amounts for one deadline" with scenarios {
  with_tool(() => {
    expect run_command("normalize 3D1.200A")
      == refused(`in the code "3D1.200A", "3D1.200A" isn't a term such as 14D1N, 3D50P or NS100P`)
    expect run_command("normalize 3D150A_3D150.01A")
      == refused(`in the code "3D150A_3D150.01A", 3D has two different penalties`)
  })
}

test "the model charges the same for a normalized code as for the one that was typed" (
  generated: model.Code,
  prices: model.Prices,
) with scenarios {
  typed = generated.within(each(model.reaches))
  with_tool(() => {
    output = run_command("normalize {typed.argument()}")
    text = output.stdout.trim_suffix("\n")
    expect output == printed(text)

    normalized = model.read_normal_form(text) else panic("{text} isn't in the normal form")
    for event in model.events([typed, normalized]) {
      expect model.charge(normalized, prices, event) == model.charge(typed, prices, event)
    }

    expect run_command("normalize {text}") == output
  })
}
