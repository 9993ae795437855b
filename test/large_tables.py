"""Makes tables that are at all of the limits, for the scripts in this folder."""
import random

# The first question has these categories, and the others have the first two.
A, B, C = (letter * 64 for letter in "abc")


def large_questions(prefix):
    """16 questions with the longest names, and 98,304 combinations. Each prefix gives other questions."""
    return {f"{prefix}{i}".ljust(64, "_"): [A, B, C] if i == 0 else [A, B] for i in range(16)}


def first_of(questions):
    return next(iter(questions))


def large_table(questions, message_of=lambda _: "same"):
    """Scattered rows break the gaps into many pieces, and seldom fold."""
    def when():
        return {name: [random.choice(questions[name])] for name in random.sample(list(questions), 9)}

    def answers():
        return {name: random.choice(categories) for name, categories in questions.items()} | {first_of(questions): A}

    return {
        "title": "T" * 200,
        "questions": list(questions),
        "rows": [{"when": when(), "message": message_of(i).rjust(1000, "𝄞")} for i in range(500)],
        "examples": [{"name": str(i).rjust(200, "𝄞"), "answers": answers()} for i in range(500)],
    }
