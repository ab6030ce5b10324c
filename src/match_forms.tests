expect parts("D’Arcy Tol\u{ad}kien-Lee") == ["DArcy", "Tolkien", "Lee"]
expect unpunctuated("J. R.R. Tolkien-Lee, A.") == "JRR Tolkien Lee A"
expect join_prefixes("al van der berg", begins_name: true) == "al vanderberg"
expect join_prefixes("al farsi", begins_name: false) == "alfarsi"
