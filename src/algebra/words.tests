expect ["x", "θ", "C_12"].all(is_letter)
expect not ["", "xy", "x_", "x_1234", " x", "2"].any(is_letter)
expect letters_in("2θ/v_0 − ln(x_)") == ["θ", "v_0", "l", "n"]
