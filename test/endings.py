#!/usr/bin/env python3
"""Real workers that end in every way, or won't end."""
from breakrate import one_trial, read

# A request with this is more than a pipe holds.
HUGE_MESSAGE = f"--message {'0' * 120_000}"


def a_worker_that_ends_by_itself_shows_how():
    one_trial(0, "pass 1 0 0 * exit 0", "", "cat")
    one_trial(
        1, "FAIL 0 1 0 * SIGUSR1 (replies missing, slow, hung up early)", "",
        "sh", "-c", "read -r line; kill -USR1 $$",
    )


def a_worker_that_stays_is_stopped():
    one_trial(0, "pass 1 0 0 * stopped: SIGTERM", "--grace 1s", "sh", "-c", "cat; exec sleep 60")
    one_trial(
        0, "pass 1 0 0 * stopped: SIGKILL", "--grace 200ms",
        "sh", "-c", 'trap "" TERM; cat; sleep 60',
    )


def neither_a_flood_nor_an_endless_line_keeps_a_trial_going():
    stopped = "FAIL 0 1 0 * stopped: SIGTERM"
    options = "--max-delay 1s --grace 1s"
    one_trial(1, f"{stopped} (replies missing, slow, * stray lines*)", options, "yes")
    one_trial(1, f"{stopped} (replies missing, slow*)", options, "cat", "/dev/zero")


def huge_request(pattern, grace, script):
    """The trial ends after 1.1s, with part of its request in the pipe. Returns its row."""
    options = f"--max-delay 100ms --drain 0s --grace {grace} {HUGE_MESSAGE}"
    return one_trial(1, pattern, options, "sh", "-c", script).rows[0]


def a_worker_gets_the_rest_of_its_request_even_if_it_has_to_be_heard_first():
    huge_request(
        "FAIL 0 1 0 * exit 0 (replies missing, slow*)", "20s", "sleep 3; seq 100000; tee got"
    )
    assert len(read("got")) == 120_003


def a_worker_gets_the_rest_of_its_request_even_if_it_has_closed_its_output():
    huge_request(
        "FAIL 0 1 0 * exit 0 (replies missing, slow, hung up early*)", "20s",
        "head -c 1 > /dev/null; exec > got; sleep 1; cat",
    )
    assert len(read("got")) == 120_002


def a_request_is_cut_off_only_if_the_worker_is_still_there_for_it():
    huge_request("FAIL 0 0 1 * stopped: SIGTERM (*, last request cut off)", "1s", "exec sleep 60")
    exited = huge_request("FAIL 0 0 1 * exit 7 (replies missing, slow*)", "20s", "sleep 3; exit 7")
    closed = huge_request(
        "FAIL 0 0 1 * stopped: SIGTERM (replies missing, slow*)", "4s", "sleep 2; exec sleep 60 <&-"
    )
    assert "cut off" not in exited.remarks and "cut off" not in closed.remarks


def no_worker_can_hang_its_warmup():
    unfinished = "FAIL 0 0 1 - - - -"
    one_trial(
        1, f"{unfinished} exit 7 (warm-up unfinished, hung up early)", "--warmup 1s --settle 1h",
        "sh", "-c", "read -r line; exit 7",
    )

    brief = "--warmup 500ms --settle 500ms --grace 200ms"
    one_trial(1, f"{unfinished} stopped: SIGTERM (warm-up unfinished, * stray lines)", brief, "yes")
    run = one_trial(
        1, f"{unfinished} stopped: SIGTERM (warm-up unfinished, last request cut off)",
        f"{brief} {HUGE_MESSAGE}", "sleep", "60",
    )
    assert run.rows[0].text == "1 warmup 0 0 1 never never never"


def a_worker_that_answers_its_whole_warmup_and_leaves_has_finished_it():
    one_trial(
        1, "FAIL 0 * exit 0 (replies missing, slow, hung up early)", "--warmup 1s",
        "head", "-n", "1",
    )


a_worker_that_ends_by_itself_shows_how()
a_worker_that_stays_is_stopped()
neither_a_flood_nor_an_endless_line_keeps_a_trial_going()
a_worker_gets_the_rest_of_its_request_even_if_it_has_to_be_heard_first()
a_worker_gets_the_rest_of_its_request_even_if_it_has_closed_its_output()
a_request_is_cut_off_only_if_the_worker_is_still_there_for_it()
no_worker_can_hang_its_warmup()
a_worker_that_answers_its_whole_warmup_and_leaves_has_finished_it()
