expect timing([]) == :unanswered
expect timing([60, 60]) == :on_time and timing([-60, -60]) == :on_time
expect timing([40, 100]) == :lagged(70) and timing([-200, 20]) == :led(90)
expect timing([-200, 200]) == :uneven
