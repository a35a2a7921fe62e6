// Joinlogs is a small collector. It reads log files side by side, and prints each event as a line of
// JSON, in which bytes that aren't UTF-8 become U+FFFD.
package main

import (
	"bufio"
	"context"
	"errors"
	"flag"
	"fmt"
	"io"
	"os"
	"os/signal"
	"slices"
	"syscall"

	"joiner"
)

// A config is what the command line asks for.
type config struct {
	paths    []string
	options  joiner.Options
	wrapping joiner.Wrapping // It's empty if there's none.
	follow   bool
}

func main() {
	var cfg config
	flag.BoolVar(&cfg.follow, "follow", false, "keep reading as the files grow or are rotated, until interrupted")
	flag.StringVar((*string)(&cfg.wrapping), "wrapping", "", "what wraps each line of every file: cri, docker or syslog")
	flag.StringVar(&cfg.options.Marker, "marker", "", "a line that begins with this `text` starts an entry, unless it's a cause, a panic's signal or in an error's message")
	flag.DurationVar(&cfg.options.QuietPeriod, "quiet", 0, "the quiet period (default 1s)")
	flag.IntVar(&cfg.options.SizeLimit, "size-limit", 0, "the most bytes in one piece (default 262144)")
	flag.Parse()
	cfg.paths = flag.Args()
	if len(cfg.paths) == 0 {
		fmt.Fprintln(os.Stderr, "usage: joinlogs [flags] FILE...")
		flag.PrintDefaults()
		os.Exit(2)
	}

	ctx, stop := signal.NotifyContext(context.Background(), os.Interrupt, syscall.SIGTERM)
	context.AfterFunc(ctx, stop) // A second signal ends the program at once.
	if err := run(ctx, cfg, os.Stdout); err != nil {
		fmt.Fprintln(os.Stderr, "joinlogs:", err)
		os.Exit(1)
	}
}

func run(ctx context.Context, cfg config, output io.Writer) error {
	outputFile, err := regularFile(output)
	if err != nil {
		return err
	}

	var inputs []*input
	for index, path := range cfg.paths {
		if slices.Contains(cfg.paths[:index], path) {
			return fmt.Errorf("%s is named twice", path)
		}
		in := &input{path: path, output: outputFile}
		if err := in.open(); err != nil {
			return err
		}
		defer in.close()
		inputs = append(inputs, in)
	}

	j, err := joiner.New(cfg.options)
	if err != nil {
		return err
	}
	c := collector{config: cfg, joiner: j, output: bufio.NewWriter(output)}
	err = c.collect(ctx, inputs)

	// However the reading ended, what has been read is still printed.
	return errors.Join(err, c.print(j.Close()))
}

// regularFile returns nil if the output is anything else, such as a terminal.
func regularFile(output io.Writer) (os.FileInfo, error) {
	file, isFile := output.(*os.File)
	if !isFile {
		return nil, nil
	}
	info, err := file.Stat()
	if err != nil || !info.Mode().IsRegular() {
		return nil, err
	}
	return info, nil
}
