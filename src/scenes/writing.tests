// Writing records, and how they reach the other devices.
import server/scenarios
import ../main { expect_output }

test "records reach the devices that are online, and stay queued for the others" with scenarios {
  script = """
    devices office ana ben
    offline ben
    apply office cv ada "I write compilers"
    run 10
    reply ana invite cv "Come on Monday"
    shortlist ana final cv,invite Strong
    show ana
    """

  expect_output(script, """
    ran 10 ticks: 2 packets sent, 0 lost, 0 replayed, 0 crashes
    ana holds 3 records
      letter cv: "I write compilers"
      reply invite from cv: "> I write compilers / Come on Monday"
      shortlist final#1 from cv,invite: "Strong"
      queued for office:
        reply invite from cv: "> I write compilers / Come on Monday"
        shortlist final#1 from cv,invite: "Strong"
      queued for ben:
        reply invite from cv: "> I write compilers / Come on Monday"
        shortlist final#1 from cv,invite: "Strong"
    """)
}

test "a reply quotes every line of each source, and goes with any of them" with scenarios {
  script = """
    devices a
    apply a ada-cv ada $'One\\nTwo'
    apply a bob-cv bob Three
    reply a both ada-cv,bob-cv Four
    show a
    forget a bob
    settle
    show a
    """

  expect_output(script, """
    a holds 3 records
      letter ada-cv: "One / Two"
      letter bob-cv: "Three"
      reply both from ada-cv,bob-cv: "> One / > Two / > Three / Four"
    a holds 3 records
      letter ada-cv: "One / Two"
      letter bob-cv: [erased]
      reply both from ada-cv,bob-cv: [erased]
    """)
}

test "a reply quotes a source's own line that looks like a quotation" with scenarios {
  script = """
    devices a
    apply a cv ada $'I have\\n> 10 years of compilers'
    reply a offer cv "> 90k is possible"
    reply a second offer "Or not"
    show a
    """

  expect_output(script, """
    a holds 3 records
      letter cv: "I have / > 10 years of compilers"
      reply offer from cv: "> I have / > > 10 years of compilers / > 90k is possible"
      reply second from offer: "> > 90k is possible / Or not"
    """)
}
