package main

import (
	"fmt"
	"io"
	"os"
	"syscall"
)

// An input is a path that's being read, and so is one source.
type input struct {
	path string
	// The regular file that the events are written to, or nil. Reading that would never end.
	output os.FileInfo
	// The files that the path has named and that haven't ended, oldest first.
	files []*logFile
}

func (in *input) open() error {
	// Without O_NONBLOCK, opening a pipe or reading it would wait for its writer.
	file, err := os.OpenFile(in.path, os.O_RDONLY|syscall.O_NONBLOCK, 0)
	if err != nil {
		return err
	}
	info, err := file.Stat()
	if err == nil && os.SameFile(info, in.output) {
		err = fmt.Errorf("%s is also the output", in.path)
	}
	if err != nil {
		file.Close()
		return err
	}
	in.files = append(in.files, &logFile{File: file, info: info})
	return nil
}

func (in *input) close() {
	for _, file := range in.files {
		file.Close()
	}
}

type logFile struct {
	*os.File
	info   os.FileInfo // As it was when it was opened.
	offset int64
	// Whether it has ever had a size. A file in /proc has none, however much is read of it.
	hasSize bool
	// Whether a pipe has had any bytes yet, or its end.
	hasBegun bool
}

func (f *logFile) read(buffer []byte) (int, error) {
	if f.isPipe() {
		return f.readPipe(buffer)
	}
	size, err := f.Read(buffer)
	f.offset += int64(size)
	return size, err
}

// rewindIfShorter goes back to the start of a file that has become shorter than what was read of it.
func (f *logFile) rewindIfShorter() (bool, error) {
	info, err := f.Stat()
	if err != nil {
		return false, err
	}
	f.hasSize = f.hasSize || (info.Mode().IsRegular() && info.Size() > 0)
	if !f.hasSize || info.Size() >= f.offset {
		return false, nil
	}
	f.offset, err = f.Seek(0, io.SeekStart)
	return true, err
}
