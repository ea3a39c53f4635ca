expect meaning_of(each("", "  ", "...")) == :silence
expect meaning_of(each("help", "Help!", "?")) == :help
expect meaning_of(each("bye", "Bye for now, Ines!", "sorry, I have to go", "quit")) == :goodbye
expect meaning_of(each("asdfgh", "kjhgf the", "@#$%", "\u{1b}")) == :static
expect meaning_of(each("Mi abuela hacía sopa con pollo", "我奶奶做饺子")) == :foreign

expect meaning_of("my nan") == :story(2)
expect meaning_of("We never said goodbye.") == :story(4)
expect meaning_of("She made arroz con pollo y frijoles for us") == :story(9)
expect meaning_of("my nan sdfsdf") == :story(2)
