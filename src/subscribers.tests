expect to_money("1.2e3") == 1200.00
