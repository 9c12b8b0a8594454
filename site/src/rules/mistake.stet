// Why something that was typed or clicked is refused, as a sentence for whoever did it.
pub data Mistake { message: Text }
