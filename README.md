# bandit

A Stet package that shifts choices toward the most successful option by Thompson sampling, while outcomes arrive late, get corrected or never come at all.
