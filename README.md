# Steering the Sleepwalker

A street-blocking duel for the terminal. Two innkeepers place gates and one-way signs, and each
hopes that a sleepwalker who turns at random will end the night in their bed.
