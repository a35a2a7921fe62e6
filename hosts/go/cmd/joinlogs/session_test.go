package main

import (
	"bufio"
	"context"
	"encoding/json"
	"io"
	"maps"
	"os"
	"os/exec"
	"strings"
	"testing"
	"time"

	"joiner"
)

// A session is a run whose events are read as it prints them.
type session struct {
	t         *testing.T
	output    *bufio.Reader
	interrupt func()
}

// How long a session may take before its test fails.
const patience = 30 * time.Second

func startFollowing(t *testing.T, quiet time.Duration, paths ...string) session {
	return startStalling(t, quiet, func() {}, paths...)
}

// startStalling follows the paths too, and calls stall before each write to the output.
func startStalling(t *testing.T, quiet time.Duration, stall func(), paths ...string) session {
	ctx, interrupt := context.WithCancel(t.Context())
	reader, writer := io.Pipe()
	time.AfterFunc(patience, func() { writer.CloseWithError(os.ErrDeadlineExceeded) })
	cfg := config{paths: paths, options: joiner.Options{QuietPeriod: quiet}, follow: true}
	go func() { writer.CloseWithError(run(ctx, cfg, slowOutput{writer, stall})) }()
	return session{t, bufio.NewReader(reader), interrupt}
}

// slowOutput stands for a reader that keeps the collector waiting.
type slowOutput struct {
	io.Writer
	stall func()
}

func (o slowOutput) Write(data []byte) (int, error) {
	o.stall()
	return o.Writer.Write(data)
}

// The tests that need a real process run this program as joinlogs.
func TestMain(m *testing.M) {
	if os.Getenv("RUN_AS_JOINLOGS") != "" {
		main()
		return
	}
	m.Run()
}

func newCommand(t *testing.T, ctx context.Context, args ...string) *exec.Cmd {
	t.Helper()
	program, err := os.Executable()
	check(t, err)
	command := exec.CommandContext(ctx, program, args...)
	command.Env = append(os.Environ(), "RUN_AS_JOINLOGS=1", "GORACE=atexit_sleep_ms=0")
	return command
}

// startCommand returns the pipe to the command's standard input too. Its session is interrupted by
// the signal, and ends well if the exit status is 0.
func startCommand(t *testing.T, signal os.Signal, args ...string) (session, io.WriteCloser) {
	t.Helper()
	ctx, kill := context.WithTimeout(t.Context(), patience)
	t.Cleanup(kill)
	reader, writer := io.Pipe()
	command := newCommand(t, ctx, args...)
	command.Stdout, command.Stderr = writer, os.Stderr
	stdin, err := command.StdinPipe()
	check(t, err)
	check(t, command.Start())
	go func() { writer.CloseWithError(command.Wait()) }()
	return session{t, bufio.NewReader(reader), func() { check(t, command.Process.Signal(signal)) }}, stdin
}

// startInto starts the command as a shell would with `> output`, or with `>>` if the mode is O_APPEND.
// Its result waits for the exit status and the standard error. A run that writes without end is killed.
func startInto(t *testing.T, output string, mode int, args ...string) func() (int, string) {
	t.Helper()
	file, err := os.OpenFile(output, os.O_WRONLY|os.O_CREATE|mode, 0o600)
	check(t, err)
	t.Cleanup(func() { file.Close() })

	ctx, kill := context.WithTimeout(t.Context(), patience)
	t.Cleanup(kill)
	go func() {
		for ctx.Err() == nil {
			if info, err := file.Stat(); err == nil && info.Size() > 1<<20 {
				kill()
			}
			time.Sleep(time.Millisecond)
		}
	}()

	var stderr strings.Builder
	command := newCommand(t, ctx, args...)
	command.Stdout, command.Stderr = file, &stderr
	check(t, command.Start())
	return func() (int, string) {
		defer kill()
		command.Wait()
		return command.ProcessState.ExitCode(), stderr.String()
	}
}

func (s session) nextLine() string {
	s.t.Helper()
	line, err := s.output.ReadString('\n')
	check(s.t, err)
	return strings.TrimSuffix(line, "\n")
}

func (s session) next() printedEvent {
	s.t.Helper()
	var event printedEvent
	check(s.t, json.Unmarshal([]byte(s.nextLine()), &event))
	return event
}

// end checks that the run has nothing more to print, and returns its error.
func (s session) end() error {
	s.t.Helper()
	rest, err := io.ReadAll(s.output)
	if len(rest) > 0 {
		s.t.Fatalf("got %.200q (%v), and not the end", rest, err)
	}
	return err
}

// expectEnd checks that the run ends well, with nothing more to print.
func (s session) expectEnd() {
	s.t.Helper()
	check(s.t, s.end())
}

func (s session) expectLine(want string) {
	s.t.Helper()
	if got := s.nextLine(); got != want {
		s.t.Fatalf("got %s\nwant %s", got, want)
	}
}

// expect checks that the next event is whole, and continues no other.
func (s session) expect(source string, id int64, ending joiner.Ending, text string) {
	s.t.Helper()
	want := printedEvent{Source: source, ID: id, Piece: 1, Ending: ending, Text: text}
	if got := s.next(); got != want {
		s.t.Fatalf("got %#v\nwant %#v", got, want)
	}
}

// expectTexts checks that the next events have each source's texts in order, however the sources
// are interleaved.
func (s session) expectTexts(want map[string][]string) {
	s.t.Helper()
	for due := maps.Clone(want); len(due) > 0; {
		event := s.next()
		texts := due[event.Source]
		if len(texts) == 0 || event.Text != texts[0] {
			s.t.Fatalf("got %#v, where %.80q was due", event, texts[:min(len(texts), 1)])
		}
		if due[event.Source] = texts[1:]; len(texts) == 1 {
			delete(due, event.Source)
		}
	}
}
