expect hint(:dead_tree).starts_with("A dead tree stands for 35 years, so")
expect hint(:log_bridge).contains("It will fall across in 2007, so")
